// Generated jobs in several materials. Each share is a material with its parts, and `seed` mixes up
// the rows. A material's name ends in a letter of its own.
import random
import /src/job { Job, Material, Part }
import ./names { Fragments, spell }
import ./real_jobs { RealJob }
import ./small_jobs { SmallJob }

pub data SmallShare { name: Fragments, job: SmallJob }
pub data RealShare { name: Fragments, job: RealJob }
pub type SmallShares = List<SmallShare> where 1 <= it.size <= 9
pub type RealShares = List<RealShare> where 2 <= it.size <= 3
pub data SmallMixedJob { shares: SmallShares, seed: u64 }
pub data RealMixedJob { shares: RealShares, seed: u64 }

// Each share as a job of its own, with the first one's blade.
pub fn SmallMixedJob.jobs(self) -> List<Job> {
  blade = @shares[0].job.blade
  @shares.map(share => SmallJob { ..share.job, blade, parts: share.job.parts.first_items(4) }.job())
}

pub fn RealMixedJob.jobs(self) -> List<Job> {
  blade = @shares[0].job.blade
  @shares.map(share => RealJob { ..share.job, blade, parts: share.job.parts.first_items(3) }.job())
}

pub fn SmallMixedJob.job(self) -> Job { combine(@jobs(), @shares.map(share => share.name), @seed) }
pub fn RealMixedJob.job(self) -> Job { combine(@jobs(), @shares.map(share => share.name), @seed) }

fn combine(jobs: [Job], names: [Fragments], seed: u64) -> Job {
  var materials = List<Material>(), parts = List<Part>()
  for material, job in jobs {
    name = spell(names[material]) + " {Char(u8('A' + material))}"
    materials.push(Material { ..job.materials[0], name: name.trim() })
    parts.append(job.parts.map(part => Part { ..part, material }))
  }

  var rng = random.new(seed)
  rng.shuffle(edit parts)
  Job { blade: jobs[0].blade, materials, parts }
}
