import ./vocabulary { Department }

test "every reading has a scene of its own, and no scene is left over" {
  var told = Set<Text>()
  for department in Department.all {
    for verb in 0..4 {
      for noun in 0..4 { told.add(scene(department.reading(verb, noun))) }
    }
  }

  expect told.size == 192
  expect scenes.split('\n').filter(line => not line.is_empty()).size == 192
}

expect scene(Department.payroll.reading(0, 1)).starts_with("The treasury began going to a deer")
