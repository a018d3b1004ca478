import ./fixtures { glasses_on }

fn survey_of(sills: [Sill]) -> Survey { Survey.new(glasses_on(sills)) }

test "one glass is lost everywhere" { expect survey_of([:inn]).grades.all(grade => grade is :lost) }

test "a survey is sharp between the glasses, and worse outside them" {
  survey = survey_of([:elm, :gorse, :juniper])
  expect survey.grade(valley.barn) is :sharp
  expect survey.grade(Cell { x: 4, y: 12 }) is not :sharp
}

test "a survey allows a low glass twice the error, and leaves out a dry one" {
  var glasses = glasses_on([:elm, :gorse, :juniper, :larch])
  glasses.evaporate(:gorse, 800)
  glasses.evaporate(:larch, 1200)

  foot = valley.barn
  heard = [(Sill.elm, 70), (:gorse, 140), (:juniper, 70)].map(((sill, error)) => {
    Tremor { place: sill.cell, time: travel_time(foot, sill.cell), error }
  })

  expect patch_size(foot, glasses) == clerk.locate(heard).size()
}

test grade_of {
  20  => :sharp
  21  => :fair
  100 => :vague
  532 => :lost
}
