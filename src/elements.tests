test "a few letters find an element, in either case" {
  expect search("elast") == [:elastomeric_bearing, :sealed_assembly_joint, :unsealed_assembly_joint]
  expect search("ELASTOM") == [:elastomeric_bearing]
  expect search("steel girder") == [:steel_girder, :steel_box_girder]
  expect search("xyz") == []
  expect search("").size == Element.all.size
}

test "the catalog is in order of code, and no code is used twice" {
  for index in 1..Element.all.size { expect Element.all[index - 1].code < Element.all[index].code }
}
