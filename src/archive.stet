// A packed file of either kind, and the lens in it that a command is about.
import ./container { Damaged, Sections, checksum_size }
import ./job_container { PackedJob, PackedSurface }

// `size` is what it takes as a file of its own.
pub data Lens { sections: Sections, size: Size }

pub type Archive = lens(Lens) | job(PackedJob)

pub fn open(packed: [u8]) -> Archive fails Damaged {
  // Only a file whose checksum is right is ever opened.
  claim if succeeds { container.open returned _ or job_container.open returned _ }

  if job_container.is_job(packed) { return :job(job_container.open(packed)) }
  :lens(Lens { sections: container.open(packed), size: packed.size })
}

// A mistake with --surface or --unit. The lists have the names that there are.
pub type BadSurface = not_a_job | no_unit | needed(List<Text>) | unknown(List<Text>)

pub fn BadSurface.message(self) -> Text {
  match self {
    :not_a_job => "--surface is only for a packed job, and this is a packed raw grid"
    :no_unit => "--unit is only for a packed job: a packed raw grid has no known unit"
    :needed(names) => "--surface is needed: this job has {names.join(", ")}"
    :unknown(names) => "that --surface isn't in this job, which has {names.join(", ")}"
  }
}

// Returns the lens that --surface names. If the file has just one, it needs no name.
pub fn Archive.choose(self, name: Text?) -> Lens fails BadSurface {
  match self {
    :lens(lens) => if name is none { lens } else { fail :not_a_job }
    :job(job) => {
      if name is none and job.surfaces is [only] { return lens_of(only) }
      lens_of(surface_named(job, name))
    }
  }
}

pub fn surface_named(job: PackedJob, name: Text?) -> read PackedSurface fails BadSurface {
  names = job.surfaces.map(surface => surface.header.name)
  wanted = name else fail :needed(names)
  job.surfaces[names.find(wanted) else fail :unknown(names)]
}

fn lens_of(surface: PackedSurface) -> Lens {
  Lens { sections: surface.sections, size: surface.parts.lens.size + checksum_size }
}
