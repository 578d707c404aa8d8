// Who the four eels are. A color is given as its red, green and blue.
pub data Member { name: Literal, ink: Literal }

pub const crew = [
  Member { name: "Coral", ink: "255 143 122" },
  Member { name: "Fern", ink: "183 242 107" },
  Member { name: "Sky", ink: "108 200 255" },
  Member { name: "Iris", ink: "215 162 255" },
]
