// Packs a job file's text. Each surface's grid is packed as a lens, just as a raw grid would be.
import ./container { checksum_size }
import ./job_container { Parts }
import ./job_grid
import ./job_text { Fault, SurfaceText }
import ./job_unpacker
import ./oval { Oval, Side }
import ./packer
import ./repeats

// The oval holds no point of the surface with this name.
pub data EmptyOval { name: Text }

// Where the oval has no width or height, it has each surface's own.
pub fn pack(text: [u8], oval_width: Side?, oval_height: Side?) -> List<u8> fails Fault | EmptyOval {
  // No job is accepted until it has been unpacked, and found to give its text back.
  claim if succeeds { comes_back(_, text) returned true }

  job = job_text.read(text)
  var out = job_container.front(u8(job.surfaces.size))
  for surface in job.surfaces {
    oval = Oval.in_grid(surface.header.columns, surface.header.rows, oval_width, oval_height)
    put_surface(edit out, surface, oval)
  }

  job_container.finish(edit out, job.after)

  if not comes_back(out, text) { panic("the packed job doesn't give its text back") }
  out
}

fn put_surface(edit out: List<u8>, surface: SurfaceText, oval: Oval) {
  if oval.is_empty() { fail EmptyOval { name: surface.header.name } }

  var writer = repeats.Writer()
  writer.add(surface.start.ending)
  for row in surface.rows { writer.add(row.ending) }
  endings = writer.finish()

  converted = job_grid.convert(surface.rows, oval)
  lens = packer.pack_from_memory(
    oval,
    converted.raw,
    List<u8>(),
    (edit list, bytes) => list.extend(bytes),
  )
  job_container.put_surface(edit out, Parts {
    before: surface.before,
    start: surface.start.text,
    style: converted.style,
    endings,
    inside: converted.inside,
    outside: converted.outside,
    lens: lens[..lens.size - checksum_size],
  })
}

type Differs {}

fn comes_back(packed: [u8], text: [u8]) -> Bool {
  var at = 0
  job_unpacker.write_text(job_container.open(packed), piece => {
    if not text[at..].starts_with(piece) { fail Differs {} }
    at += piece.size
  }) catch _ {
    return false
  }

  at == text.size
}
