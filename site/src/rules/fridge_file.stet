// A refrigerator as the file that Download writes and Open reads.
import json
import ./fridge { Fridge }
import ./refusal { refuse }

pub fn write(fridge: Fridge) -> Text { json.pretty(json.encode(fridge)) }

pub fn read(text: Str) -> Fridge {
  json.decode<Fridge>(text) catch error { refuse("{error}") }
}
