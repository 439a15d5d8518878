test "a few letters find an element, in either case" {
  expect guess_from_letters("elast")
    == [:elastomeric_bearing, :sealed_assembly_joint, :unsealed_assembly_joint]
  expect guess_from_letters("ELASTOM") == [:elastomeric_bearing]
  expect guess_from_letters("steel girder") == [:steel_girder, :steel_box_girder]
  expect guess_from_letters("xyz") == []
  expect guess_from_letters("").size == Element.all.size
}

test "the catalog is in order of code, and no code is used twice" {
  for index in 1..Element.all.size { expect Element.all[index - 1].code < Element.all[index].code }
}

fn catalog(group: Group) -> Text {
  members = Element.all.filter(element => element.group == group)
  members.map(element => "{element.label()} {element.unit().symbol}").join("\n")
}

// Field notes and owners' files are written in these codes, so none may change its meaning.
test "each code keeps its name, its group and its unit" {
  expect catalog(:deck) == """
      12 concrete-deck m2
      13 prestressed-deck m2
      15 prestressed-top-flange m2
      16 concrete-top-flange m2
      28 open-grid-steel-deck m2
      29 filled-grid-steel-deck m2
      30 orthotropic-steel-deck m2
      31 timber-deck m2
      38 concrete-slab-deck m2
      54 timber-slab-deck m2
      60 other-deck m2
      """
  expect catalog(:girder) == """
      102 steel-box-girder m
      104 prestressed-box-girder m
      105 concrete-box-girder m
      106 other-box-girder m
      107 steel-girder m
      109 prestressed-girder m
      110 concrete-girder m
      111 timber-girder m
      112 other-girder m
      """
  expect catalog(:joint) == """
      300 strip-seal-joint m
      301 pourable-joint m
      302 compression-joint m
      303 sealed-assembly-joint m
      304 open-joint m
      305 unsealed-assembly-joint m
      306 other-joint m
      """
  expect catalog(:bearing) == """
      310 elastomeric-bearing each
      311 movable-bearing each
      312 enclosed-bearing each
      313 fixed-bearing each
      314 pot-bearing each
      315 disk-bearing each
      316 other-bearing each
      """
  expect catalog(:railing) == """
      330 metal-railing m
      331 concrete-railing m
      332 timber-railing m
      333 other-railing m
      334 masonry-railing m
      """
}

test "every element is identified by its code and by its name" {
  for element in Element.all {
    expect unambiguous_match("{element.code}") == element
    expect unambiguous_match(element.title()) == element
  }
}

test "letters identify an element only if they can mean no other" {
  expect unambiguous_match("elast") == :elastomeric_bearing
  expect unambiguous_match("Timber-R") == :timber_railing
  expect unambiguous_match("Timbrail") fails Unidentified { candidates: [:timber_railing], .. }
  expect unambiguous_match("17") fails Unidentified { candidates: [], .. }
  expect unambiguous_match("stgir") fails Unidentified { .. }

  message = "{unambiguous_match("railing").code}" catch e { "{e}" }
  expect message.starts_with("'railing' could be 330 metal-railing, ")
  expect message.ends_with(" and 1 more")
}

fn has_in_order(name: Str, letters: Str) -> Bool {
  var found = 0
  for byte in name.bytes {
    if letters.get(found) == byte { found += 1 }
  }

  found == letters.size
}

test "letters from a name give the one element that has them unbroken, or list all that fit" (
  element: Element,
  picks: [u8; 4],
  is_capital: Bool,
) {
  name = element.title()
  positions = Set.of(picks.map(pick => Int(pick) % name.size)).keys().sorted()
  letters = positions.map(at => Text(name[at..at + 1])).join("")
  unbroken = Element.all.filter(each => each.title().contains(letters))
  scattered = Element.all.filter(each => has_in_order(each.title(), letters))

  found = unambiguous_match(if is_capital { letters.upper_ascii() } else { letters }) catch e {
    expect unbroken.size != 1
    expect e.candidates.sorted_by(each => each.code)
      == if unbroken.is_empty() { scattered } else { unbroken }
    return
  }

  expect unbroken == [found]
}

test "every part of a name picks that element, unless another name has it too" {
  element = each(Element.all)
  name = element.title()
  for start in 0..name.size {
    for end in start + 1..=name.size {
      part = name[start..end]
      if exact_match(part) is not none { continue }

      is_shared = Element.all.any(other => other != element and other.title().contains(part))
      if is_shared {
        expect unambiguous_match(part) fails Unidentified { .. }
      } else {
        expect unambiguous_match(part) == element
      }
    }
  }
}

test "a refusal lists up to four elements in full" {
  expect "{Unidentified { word: "x", candidates: [:timber_deck, :open_joint] }}"
    == "'x' could be 31 timber-deck, 304 open-joint"
}
