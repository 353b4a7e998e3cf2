fn named(forms: [Str]) -> Assemblage {
  var assemblage = Assemblage()
  for form in forms { _ = assemblage.add(Vessel { id: 0, form }) }
  assemblage
}

fn forms(assemblage: Assemblage) -> List<Text> { assemblage.vessels.map(vessel => vessel.form) }

test "vessels are moved, changed and removed by their ids" {
  var assemblage = named(["jar", "cup", "lid"])
  assemblage.move(1, 2)
  assemblage.update(Vessel { id: 3, form: "dish" })
  expect forms(assemblage) == ["cup", "dish", "jar"]
  assemblage.remove(3)
  assemblage.update(Vessel { id: 3, form: "dish" })
  expect forms(assemblage) == ["cup", "jar"]
}

test "saved text that lists a vessel twice isn't read" {
  saved = json.encode(named(["jar", "cup"]))
  expect json.try_decode<Assemblage>(saved) == named(["jar", "cup"])
  expect json.try_decode<Assemblage>(saved.replace(`"id":2`, `"id":1`)) is none
}
