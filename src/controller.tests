// A generated controller, for the tests that compare its quote with the model in ways.tests.
import ./amounts { Quantity }
import ./catalog { Option, Part }
import ./sample { requiring }

// The parts are in the catalog's order. `ordered` has a part for each unit.
pub data Controller { parts: List<Part>, ordered: List<Part> }

// The racks and supplies that may be added.
pub fn Controller.offered(self) -> List<Part> {
  @parts.filter(part => part.kind != :module and part.added_as_needed)
}

// A single option, which requires all the ordered units.
pub fn Controller.options(self) -> List<Option> {
  [requiring(@ordered.map(unit => (unit.name, Quantity(@ordered.count(other => other == unit)))))]
}
