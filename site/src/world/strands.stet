// How the mop's strands move, and where they touch the floor. What they hold is in the Mess.
import math { tau }
import shading { Vec2, direction, random, sin }
import ../rules/mess { Mess, StrandId, changed_only_at, strand_count }
import ../rules/tiles
import ../rules/wash { Capacity }
import ./furniture { Furniture }

pub const joint_count = 9

// The mop's weight squeezes a strand near its root, so that part tends to wet the floor, and the
// loose tip tends to soak it up again.
const capacity_at_joint: [Capacity; joint_count] = [350, 350, 350, 450, 650, 900, 1200, 1400, 1400]

// The place that the strands hang from. `curl` is how far their tips lag behind as it turns, and
// `spread` is the share of their length that they lie out to.
pub data Head { at: Vec2, angle: F32 = 0, curl: F32 = 0, spread: F32 = 1 }

pub data Strand { id: StrandId, joints: [Vec2; joint_count], before: [Vec2; joint_count] }

pub fn around(head: Head) -> List<Strand> {
  claim result.size == strand_count and every k, strand in result { strand.id == k }

  List.filled_by(strand_count, id => {
    var joints = [head.at; joint_count]
    for k in 0..joint_count { joints[k] = resting_place(id, k, head) }
    Strand { id, joints, before: joints }
  })
}

fn link_length(id: StrandId, head: Head) -> F32 { (1.6 + random(id) * 1.1) * head.spread }

fn resting_place(id: StrandId, joint: Int, head: Head) -> Vec2 {
  along = F32(joint) / joint_count
  kink = sin(F32(id) * 2.4 + along * 5 + head.angle * 2) * 0.16
  angle = head.angle + F32(id) * tau / strand_count + (kink - head.curl) * along
  head.at + direction(angle) * (1.5 + F32(joint) * link_length(id, head))
}

// Each joint creeps toward where it would lie at rest, and is dragged along by the one before it.
pub fn Strand.follow(edit self, head: Head) {
  @before = @joints
  @joints[0] = resting_place(@id, 0, head)
  (link, stiffness) = (link_length(@id, head), 0.09 + random(@id + 100) * 0.07)
  for k in 1..joint_count {
    reach = @joints[k].mix(resting_place(@id, k, head), stiffness) - @joints[k - 1]
    @joints[k] = @joints[k - 1] + reach * (link / max(reach.length(), link))
  }
}

// How loosely the yarn is spun at a joint, from 0 to 1.
pub fn Strand.looseness(self, joint: Int) -> F32 { random(@id * joint_count + joint) }

pub fn Strand.avoid(edit self, furniture: Furniture) {
  for edit joint in @joints { joint = furniture.push_out(joint, 0.5) }
}

// Trades with each cell that the strand has just been dragged over. The yarn is uneven, so some
// joints leave a wetter line than others.
pub fn Strand.wipe(self, edit mess: Mess) {
  // What it wipes up is booked to this strand, and to nothing else.
  claim changed_only_at(old mess.strands, mess.strands, [@id])
  claim mess.buckets == old mess.buckets and mess.silt == old mess.silt
  claim mess.spilled == old mess.spilled

  for k in 2..joint_count {
    (from, to) = (@before[k], @joints[k])
    capacity = capacity_at_joint[k] * (45 + @looseness(k) * 130).to_int_clamped(1, 200) / 100
    touches = ((to - from).length() + 1).to_int_clamped(1, 6)
    for touch in 1..=touches {
      mess.touch(@id, tiles.cell_at(from.mix(to, F32(touch) / F32(touches))), capacity)
    }
  }
}
