// Which plume is being played. It's kept in the page's address.
import ./rules/campaign { levels }

// A wild plume is forged from its number, so that a link to one gives a friend the same puzzle.
pub type Place = volcano(index: Size) | wild(number: u32)

pub fn random_wild() -> Place { :wild(u32(1 + Random.below(99_999))) }

// Reads the address's "wild", or else its "volcano", which counts from 1.
pub fn from_query(volcano: Text?, wild: Text?) -> Place? {
  if wild is some(digits) { return :wild(try u32.of(try digits.to_int())) }
  number = try (try volcano).to_int()
  if 1 <= number <= levels.size { :volcano(number - 1) } else { none }
}

pub fn Place.address(self) -> Href {
  match self {
    :volcano(index) => "?volcano={index + 1}"
    :wild(number) => "?wild={number}"
  }
}

pub fn Place.title(self) -> Text {
  match self {
    :volcano(index) => "{index + 1}. {levels[index].name}"
    :wild(number) => "Wild plume {number}"
  }
}

pub fn Place.advice(self) -> Text {
  match self {
    :volcano(index) => levels[index].advice
    :wild(_) =>
      "Nobody has charted this plume. Send a friend its address, and they'll get the same one."
  }
}
