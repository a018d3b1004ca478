fn survey_of(sills: [Sill]) -> Survey {
  var glasses = Glasses.new(sills.size)
  for sill in sills { _ = glasses.fill(sill) }
  Survey.new(glasses)
}

test "one glass is lost everywhere" { expect survey_of([:inn]).grades.all(grade => grade is :lost) }

test "a survey is sharp between the glasses, and worse outside them" {
  survey = survey_of([:elm, :gorse, :juniper])
  expect survey.grade(valley.barn) is :sharp
  expect survey.grade(Cell { x: 4, y: 12 }) is not :sharp
}

test grade_of {
  20  => :sharp
  21  => :fair
  100 => :vague
  532 => :lost
}
