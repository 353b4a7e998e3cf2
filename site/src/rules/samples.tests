import ./section { Section }

test "every sample can be drawn" { _ = Section(vessels[each(0..vessels.size)]) }
