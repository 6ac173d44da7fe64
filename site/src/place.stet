// Which plume is being played. It's kept in the page's address.
import ./rules/campaign { levels }

pub type Place = volcano(index: Size)

// Reads the address's "volcano", which counts from 1.
pub fn from_query(volcano: Text?) -> Place? {
  number = try (try volcano).to_int()
  if 1 <= number <= levels.size { :volcano(number - 1) } else { none }
}

pub fn Place.address(self) -> Href {
  match self {
    :volcano(index) => "?volcano={index + 1}"
  }
}

pub fn Place.title(self) -> Text {
  match self {
    :volcano(index) => "{index + 1}. {levels[index].name}"
  }
}

pub fn Place.advice(self) -> Text {
  match self {
    :volcano(index) => levels[index].advice
  }
}
