import ./refusal { Refusal }
import ./sample { sample }

test "the kit's rack fills before the added one" {
  layout = configure(sample(), "RC5-K1D-DRRR-00").layout
  expect layout.map(bay => (bay.source.name, bay.modules.sum(fitting => fitting.count)))
    == [("included", 4), ("added", 2)]
}

test "an unknown or incompatible option gets no configuration" {
  expect configure(sample(), "RC5-K1D-DRRZ-00") fails Refusal { reason: :unknown_option(_, _), .. }
  expect configure(sample(), "RC5-K1A-DRRR-00") fails Refusal { reason: :incompatible(_, _, _), .. }
}
