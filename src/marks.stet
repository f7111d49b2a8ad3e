// How the command line marks the logo: `0` for a whole picture, or `0:10,20,300,80` for a
// rectangle.

import ./blocks { Artwork, Rectangle }
import ./picture { Length }

pub type Mark { number: u16, area: Rectangle? }

pub type Misplaced = no_picture | outside(Length, Length)

pub Misplaced is Shown {
  fn text(self) -> Text {
    match self {
      :no_picture => "there's no such picture, counting from 0"
      :outside(width, height) => "it doesn't lie inside the picture, which is {width}x{height}"
    }
  }
}

pub Mark is Shown {
  fn text(self) -> Text {
    area = @area else return "{@number}"
    "{@number}:{area.left},{area.top},{area.width},{area.height}"
  }
}

pub Mark is FromText {
  misfit = "must be a picture's number, or N:LEFT,TOP,WIDTH,HEIGHT"

  fn read(text: Str) -> Mark? {
    (first, rest) = text.cut(':')
    number = try read_u16(first)
    fields = rest else return Mark { number, area: none }
    [left, top, width, height] = fields.split(',').list() else return none
    area = Rectangle {
      left: try read_u16(left),
      top: try read_u16(top),
      width: try Length.of(try read_u16(width)),
      height: try Length.of(try read_u16(height)),
    }

    Mark { number, area }
  }
}

fn read_u16(text: Str) -> u16? { u16.of(try text.parse_digits(10)) }

pub fn Mark.apply(self, edit artwork: [Artwork]) fails Misplaced {
  if @number >= artwork.size { fail :no_picture }
  edit art = artwork[@number]
  (width, height) = (art.picture.width, art.picture.height)
  area = @area else Rectangle { left: 0, top: 0, width, height }
  if not area.is_inside(art.picture) { fail :outside(width, height) }
  art.logo.push(area)
}
