// How well an arrangement of glasses would place a footstep in each part of the valley. It tries
// imaginary footsteps on the clerk, so it says nothing about where the giant is.
import ./clerk
import ./glasses { Glasses }
import ./tremors { Tremor, travel_time }
import ./valley { Cell, Sill }

// `most_cells` is the largest patch that earns the grade.
pub table Grade | most_cells: Int {
  sharp         | 20
  fair          | 40
  vague         | 100
  lost          | valley.cell_count
}

pub type Survey { grades: List<Grade> } where grades.size == valley.cell_count

pub fn Survey.new(glasses: Glasses) -> Survey {
  Survey { grades: valley.all_cells.map(cell => grade_of(patch_size(cell, glasses))) }
}

pub fn Survey.grade(self, cell: Cell) -> Grade { @grades[cell.index()] }

// The size of the patch if a foot landed here, and each glass happened to be timed perfectly.
fn patch_size(foot: Cell, glasses: Glasses) -> Int {
  imagined = Sill.all.filter_map(sill => {
    Tremor {
      place: sill.cell,
      time: travel_time(foot, sill.cell),
      error: try glasses.error_at(sill),
    }
  })

  clerk.locate(imagined).size()
}

fn grade_of(patch_size: Int) -> Grade {
  Grade.all.first_where(grade => patch_size <= grade.most_cells)
    else panic("a patch is no larger than the valley")
}
