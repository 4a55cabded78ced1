// A packed file of either kind, and the lens in it that a command is about.
import ./container { Damaged, Sections, checksum_size }
import ./job_container { PackedJob, PackedSurface }

// `size` is what it takes as a file of its own.
pub data Lens { sections: Sections, size: Size }

pub type Archive = lens(Lens) | job(PackedJob)

pub fn open(packed: [u8]) -> Archive fails Damaged {
  // Only a file whose checksum is right is ever opened.
  claim if succeeds { container.open returned _ or job_container.open returned _ }

  if job_container.is_job(packed) { return :job(job_container.open(packed)) }
  :lens(Lens { sections: container.open(packed), size: packed.size })
}

// A mistake with --surface or --unit. The lists have the names that there are.
pub type BadSurface = not_a_job | no_unit | needed(List<Text>) | unknown(List<Text>)

pub fn BadSurface.message(self) -> Text {
  match self {
    :not_a_job => "--surface is only for a packed job, and this is a packed raw grid"
    :no_unit => "--unit is only for a packed job: a packed raw grid has no known unit"
    :needed(names) => "--surface is needed: this job has {names.join(", ")}"
    :unknown(names) => "that --surface isn't in this job, which has {names.join(", ")}"
  }
}

// Returns the surface with this name. With no name, there has to be just one lens.
pub fn Archive.choose(self, name: Text?) -> Lens fails BadSurface {
  match self {
    :lens(lens) => if name is none { lens } else { fail :not_a_job }
    :job(job) => {
      surface = job.surfaces[position_of(name, names_in(job))]
      Lens { sections: surface.sections, size: surface.parts.lens.size + checksum_size }
    }
  }
}

// Returns the surface that --unit is for. It has to be named, even if it's the only one.
pub fn Archive.choose_for_unit(self, name: Text?) -> read PackedSurface fails BadSurface {
  :job(job) = self else fail :no_unit
  if name is none { fail :needed(names_in(job)) }
  job.surfaces[position_of(name, names_in(job))]
}

fn names_in(job: PackedJob) -> List<Text> { job.surfaces.map(surface => surface.header.name) }

fn position_of(name: Text?, take names: List<Text>) -> Int fails BadSurface {
  if name is some(wanted) { return names.find(wanted) else fail :unknown(names) }
  if names.size != 1 { fail :needed(names) }
  0
}
