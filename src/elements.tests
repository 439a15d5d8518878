test "a few letters find an element, in either case" {
  expect search("elast") == [:elastomeric_bearing, :sealed_assembly_joint, :unsealed_assembly_joint]
  expect search("ELASTOM") == [:elastomeric_bearing]
  expect search("steel girder") == [:steel_girder, :steel_box_girder]
  expect search("xyz") == []
  expect search("").size == Element.all.size
}

test "the catalog is in order of code, and no code is used twice" {
  for index in 1..Element.all.size { expect Element.all[index - 1].code < Element.all[index].code }
}

test "every element is identified by its code and by its name" {
  for element in Element.all {
    expect identify("{element.code}") == element
    expect identify(element.title()) == element
  }
}

test "letters identify an element only if they can mean no other" {
  expect identify("elast") == :elastomeric_bearing
  expect identify("Timbrail") == :timber_railing
  expect identify("17") fails Unidentified { candidates: [], .. }
  expect identify("stgir") fails Unidentified { .. }

  message = "{identify("railing").code}" catch e { "{e}" }
  expect message.starts_with("'railing' could be 330 metal-railing, ")
  expect message.ends_with(" and 1 more")
}
