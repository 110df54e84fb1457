// What's wrong with an element, and what to do about it. Whoever catches it adds the element's
// name.
pub data Fault { text: Text }

pub fn Fault.new(problem: Str, advice: Str) -> Fault { Fault { text: "{problem}; {advice}" } }

pub fn broken(attribute: Str, expected: Str) -> Fault {
  Fault("its {attribute} can't be read", "give {expected}")
}
