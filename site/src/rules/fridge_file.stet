// A refrigerator as the file that Download writes and Open reads.
import json { Node }
import ./example
import ./fridge { Fridge }
import ./refusal { refuse }

pub fn write(fridge: Fridge) -> Text { json.pretty(json.encode(fridge)) }

// The keys are checked first, so that a misspelled one is named, and not the one that it leaves
// missing. json.decode_strict would check them too, but it refuses a count of 24.0, or null for no
// attenuators.
pub fn read(text: Str) -> Fridge {
  {
    given = json.parse_with(text, json.Options { allow_duplicates: true })
    check_keys(given.root(), json.parse(json.encode(example.refrigerator())).root())
    json.decode<Fridge>(text)
  } catch error {
    refuse(error.public_message())
  }
}

// `model` is the same part of the example's file, where the first item of each list has every key
// that one can have. A repeated key, or a value of the wrong type, is left for decoding to refuse.
fn check_keys(given: Node, model: Node) {
  match (given.value(), model.value()) {
    (:object(members), :object(_)) => for member in members {
      known = model.get(member.name) else fail member.value.error("isn't a key that it knows")
      check_keys(member.value, known)
    }
    (:list(items), :list(_)) => for item in items { check_keys(item, model.item(0)) }
    else => {}
  }
}
