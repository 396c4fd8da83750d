const sony = Naming { make: "SONY", model: "ILCE-7", serial: "12" }

data Kept { make: Bool, model: Bool, serial: Bool }

fn Kept.of(self, whole: Naming) -> Naming {
  Naming {
    make: if @make { whole.make } else { none },
    model: if @model { whole.model } else { none },
    serial: if @serial { whole.serial } else { none },
  }
}

test "whatever is dropped from a name, the rest is a part of it" (kept: Kept) {
  whole = each(sony, Naming { make: "Canon", model: "Canon EOS R6", serial: "1" })
  part = kept.of(whole)
  expect part.is_part_of(whole.name() else panic("it has a name"))
  if part.name() is some(name) { expect whole.covers(name) and part.is_part_of(name) }

  expect combine([part, whole]) == whole and combine([whole, part]) == whole
}

test "a name that differs in any part is another camera's" {
  other = each(
    Naming { make: "Canon" },
    Naming { model: each("ILCE", "ILCE-7 II") },
    Naming { ..sony, serial: each("1", "123") },
  )
  expect combine([sony, other]) is none
  expect not other.is_part_of("SONY ILCE-7 #12")
  expect not sony.covers(other.name() else panic("it has a name"))
}

expect combine([Naming { model: "SONY ILCE-7" }, sony]) == sony
expect Naming { make: "B&H", serial: "1" }.covers("B&amp;H  #1")
