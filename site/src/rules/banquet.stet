// The banquets that have been played, as they're kept between visits.
import json { Json }
import ./course { Position, course_count }
import ./round { Round }
import ./ticket { Ticket }
import ./verdict { Hearts }

pub const dozen = 12

pub type Puddings = Int where 0 <= it <= dozen
pub type Tally = List<Hearts> where it.size == course_count

// `hearts` has each course's best. `is_angle_set` is about the present course, and `has_left` is
// whether the last one has been left.
pub data Banquet {
  course: Position = 0,
  puddings: Puddings = dozen,
  hearts: Tally = [0, 0, 0, 0, 0, 0],
  is_angle_set: Bool = false,
  has_left: Bool = false,
}

pub fn Banquet.is_over(self) -> Bool { @has_left or @puddings == 0 }

pub fn Banquet.is_all_passed(self) -> Bool { @hearts.all(hearts => hearts > 0) }

pub fn Banquet.score(self) -> Int {
  claim result == @hearts.sum() + if @hearts.has(0) { 0 } else { @puddings }

  @hearts.sum() + if @is_all_passed() { @puddings } else { 0 }
}

// What a slice that deserves these hearts would earn on the present course.
pub fn Banquet.limit(self, hearts: Hearts) -> Hearts {
  if @is_angle_set { min(hearts, 1) } else { hearts }
}

// No pudding comes back, no course is gone back to, no heart is lost, and the limit isn't lifted.
spec fn follows(now: Banquet, was: Banquet) -> Bool {
  now.puddings <= was.puddings
    and now.course >= was.course
    and (now.is_angle_set or not was.is_angle_set or now.course > was.course)
    and (every at in 0..course_count { now.hearts[at] >= was.hearts[at] })
}

// Whether this could take the other's place, and undo nothing that has happened there.
pub fn Banquet.continues(self, earlier: Banquet) -> Bool {
  if self == earlier { return true }
  at = earlier.course
  not earlier.is_over()
    and @puddings <= earlier.puddings
    and (@hearts == earlier.hearts or @puddings < earlier.puddings)
    and @course >= at
    and (@is_angle_set or not earlier.is_angle_set or @course > at)
    and @hearts[..at] == earlier.hearts[..at]
    and @hearts[at] <= max(earlier.hearts[at], earlier.limit(3))
    and every position in 0..course_count { @hearts[position] >= earlier.hearts[position] }
}

// Whether this could have come from a new banquet. One that has hearts but has used no pudding
// couldn't, and that's all that this rules out.
pub fn Banquet.could_have_been_played(self) -> Bool { @continues(Banquet {}) }

// Banquet 1 is first, and the last is the present one. That may be over too, until the next starts.
pub type Banquets { pub readonly all: List<Banquet> }
  claim @all.size >= 1 and every at in 0..@all.size - 1 { @all[at].is_over() }
  claim every method { @all.size >= old @all.size }
  claim every method {
    every at, was in old @all { follows(@all[at], was) }
  }
  // A finished banquet never changes, so neither does its score.
  claim every method {
    every at, was in old @all { not was.is_over() or @all[at] == was }
  }
  // Hearts are never gained without a pudding being used.
  claim every method {
    every at, was in old @all {
      @all[at].hearts == was.hearts or @all[at].puddings < was.puddings
    }
  }

pub Banquets is Json

pub fn Banquets.new() -> Banquets {
  claim result.all.size == 1 and result.present().puddings == 12 and result.present().course == 0
  claim not result.present().is_over() and result.present().hearts.sum() == 0

  Banquets { all: [Banquet {}] }
}

// Gives none unless there's a banquet, and all but the last are over.
pub fn Banquets.of(take all: List<Banquet>) -> Banquets? {
  if all.is_empty() or not all[..all.size - 1].all(banquet => banquet.is_over()) { return none }
  Banquets { all }
}

pub fn Banquets.number(self) -> Int { @all.size }

pub fn Banquets.present(self) -> Banquet { @all[@all.size - 1] }

pub fn Banquets.ticket(self) -> Ticket { :course(@number(), @present().course) }

// A tab may be behind, so each change names the course that it's meant for.
pub fn Banquets.is_playing(self, ticket: Ticket) -> Bool {
  ticket == @ticket() and not @present().is_over()
}

// The scores of the finished banquets, from Banquet 1.
pub fn Banquets.scores(self) -> List<Int> {
  finished = if @present().is_over() { @all.size } else { @all.size - 1 }
  @all[..finished].map(banquet => banquet.score())
}

// Pays for a round's cut, and credits its hearts. Returns false if the cut isn't allowed.
pub fn Banquets.charge(edit self, round: Round) -> Bool {
  spec was = (old self).present()
  spec verdict = round.ticket.order().slice(round.cut).verdict
  claim result == (round.served is not none and (old self).is_playing(round.ticket))
  claim if not result { identical(self, old self) }
  claim @number() == (old self).number()
  claim if result {
    now = @present()
    earned = if was.is_angle_set and verdict.hearts() > 1 { 1 } else { verdict.hearts() }
    now.puddings == max(was.puddings - if verdict == :struck_ring { 2 } else { 1 }, 0)
      and now.hearts[was.course] == max(was.hearts[was.course], earned)
      and (every at in 0..course_count { at == was.course or now.hearts[at] == was.hearts[at] })
      and now == Banquet { ..was, puddings: now.puddings, hearts: now.hearts }
  }

  slice = round.served else return false
  if not @is_playing(round.ticket) { return false }
  edit banquet = @all[@all.size - 1]
  hearts = banquet.limit(slice.verdict.hearts())
  banquet.hearts[banquet.course] = max(banquet.hearts[banquet.course], hearts)
  banquet.puddings = max(banquet.puddings - if slice.verdict == :struck_ring { 2 } else { 1 }, 0)
  true
}

// Returns false if the angle may not be given.
pub fn Banquets.set_angle(edit self, ticket: Ticket) -> Bool {
  claim result == (old self).is_playing(ticket) and @number() == (old self).number()
  claim if not result { identical(self, old self) }
  claim if result {
    @present() == Banquet { ..(old self).present(), is_angle_set: true }
  }

  if not @is_playing(ticket) { return false }
  @all[@all.size - 1].is_angle_set = true
  true
}

pub fn Banquets.move_on(edit self, from: Ticket) {
  spec was = (old self).present()
  claim @number() == (old self).number()
  claim if not (old self).is_playing(from) {
    identical(self, old self)
  } else if was.course == 5 {
    @present() == Banquet { ..was, has_left: true }
  } else {
    @present() == Banquet { ..was, course: was.course + 1, is_angle_set: false }
  }

  if not @is_playing(from) { return }
  edit banquet = @all[@all.size - 1]
  if banquet.course == course_count - 1 {
    banquet.has_left = true
  } else {
    banquet.course += 1
    banquet.is_angle_set = false
  }
}

// A banquet starts only in its turn, and only once.
pub fn Banquets.start(edit self, number: Int) {
  claim if number == (old self).number() + 1 and (old self).present().is_over() {
    @number() == number and @present() == Banquets().present()
  } else {
    identical(self, old self)
  }

  if number == @number() + 1 and @present().is_over() { @all.push(Banquet {}) }
}

// Takes in another device's banquets. Each is taken whole or not at all, since the best of two
// sittings would be a score that neither earned.
pub fn Banquets.take_in(edit self, theirs: Banquets) {
  spec was = (old self).present()
  spec last = (old self).number() - 1
  spec is_taken = last < theirs.number() and theirs.all[last].continues(was)
  claim @all[last] == if is_taken { theirs.all[last] } else { was }
  claim @number() == if @all[last].is_over() { max(last + 1, theirs.number()) } else { last + 1 }
  claim every at in last + 1..@number() { @all[at] == theirs.all[at] }
  claim if old self == Banquets() and theirs.all[0].could_have_been_played() { self == theirs }

  // A course that's been left isn't won after all, and a limited one gains no more than one heart.
  claim every at in 0..was.course { @all[last].hearts[at] == was.hearts[at] }
  claim if was.is_angle_set {
    @all[last].hearts[was.course] <= max(was.hearts[was.course], 1)
  }

  present = @all.size - 1
  other = theirs.all.get(present) else return
  if other.continues(@all[present]) { @all[present] = other }
  if @all[present].is_over() { @all.extend(theirs.all[present + 1..]) }
}
