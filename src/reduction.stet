// From the text of a raw file to everything that's written about it.
import ./book
import ./geometry { Vector }
import ./network { Network, Point }
import ./rays { Ray }

pub data Reduction { network: Network, rays: List<Ray> }

pub fn reduce(text: Str) -> Reduction {
  survey = network.build(book.read(text))
  Reduction { rays: rays.trace(survey.courses), network: survey }
}

pub fn Reduction.position(self, point: Point) -> Vector { rays.position(@rays, point.source) }
