import ./cell { Cell }

// What the maps show in the middle of many cells that are all like this one.
pub fn sample_amid(cell: Cell) -> Sample {
  patch = Patch.of(cell)
  Sample(matter_in(patch), ash_in(patch), outlook_in(patch), Vec3.zero())
}

pub fn yours_amid(cell: Cell) -> Yours { Yours(yours_in(Patch.of(cell))) }
