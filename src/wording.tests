test "a rule reads as a template" {
  street = Selection { unit: :item, first: :from_start(2), last: :from_end(2) }
  reading = Selection { unit: :field(';'), first: :from_end(1), last: :from_end(1) }
  expect describe([:taken(street, :upper), :fixed('='), :taken(reading, :padded(6))])
    == `[item 2 to item 2 from the end, upper case]=[last field by ";", 6 digits]`
  expect describe([]) == "[an empty line]"
}
