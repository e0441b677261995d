// An order from the suitor, and the judging of a cut against it.
import ./cut { Cut }
import ./likeness { Fit, best_fit }
import ./pudding { Face, Pudding }
import ./ring { Ring }
import ./shape { Shape, Subject, outline }
import ./verdict { Measures, Verdict, decide, measure }

// All that the kitchen decides. The requested shape isn't here, since it's never drawn by hand.
pub data Recipe {
  name: Text,
  plea: Text,
  hint: Text,
  pudding: Pudding,
  subject: Subject = :whole_face,
  ring: Ring? = none,
  chefs_cut: Cut,
}

pub fn Recipe.is_safe(self, cut: Cut) -> Bool {
  ring = @ring else return true
  not ring.is_touched_by(cut.blade())
}

fn Recipe.shape(self, cut: Cut) -> Shape { outline(@pudding.face(cut.wall()), @subject) }

pub type Order { pub readonly recipe: Recipe, pub readonly request: Shape }
  // Every request is the section of a cut that the player can make, and that misses the ring.
  claim identical(@request, @recipe.shape(@recipe.chefs_cut))
  claim if @recipe.ring is some(ring) { not ring.is_touched_by(@recipe.chefs_cut.blade()) }

pub fn Order.of(recipe: Recipe) -> Order? {
  claim (result is none) == not recipe.is_safe(recipe.chefs_cut)

  if not recipe.is_safe(recipe.chefs_cut) { return none }
  Order { recipe, request: recipe.shape(recipe.chefs_cut) }
}

// An order with a ring in it has to be judged by eye.
pub fn Order.has_preview(self) -> Bool { @recipe.ring is none }

// What a cut exposes. The rim goes around the whole face, and the shape around the part of it that
// the order is about.
pub data Slice {
  cut: Cut,
  face: Face,
  rim: Shape,
  shape: Shape,
  found: Measures,
  fit: Fit,
  verdict: Verdict,
}

// A blade that exposes no pudding leaves nothing to part, even if it goes through a hollow.
pub fn Slice.is_miss(self) -> Bool { @rim.pieces() == 0 }

pub fn Order.slice(self, cut: Cut) -> Slice {
  claim result.cut == cut and identical(result.face, @recipe.pudding.face(cut.wall()))
  claim identical(result.shape, outline(result.face, @recipe.subject))
  claim identical(result.rim, outline(result.face, :whole_face))

  // A cut that touches the ring always fails, and no other cut is blamed for it.
  spec touches_ring = @recipe.ring is some(ring) and ring.is_touched_by(cut.blade())
  claim (result.verdict == :struck_ring) == touches_ring

  // The verdict is on this shape and this request, and on nothing else.
  spec likeness = best_fit(result.shape, @request).likeness
  claim result.verdict == decide(touches_ring, measure(result.shape), measure(@request), likeness)

  // The player who finds the chef's cut gets exactly the request, and isn't blamed for the ring.
  claim if cut == @recipe.chefs_cut { identical(result.shape, @request) and not touches_ring }

  // Hearts follow the numbers that the page is given to show.
  claim result.fit.likeness == likeness and result.found == measure(result.shape)

  // No heart is ever given for a damaged ring, or for a polygon with a side too many or too few.
  claim if result.verdict.hearts() > 0 {
    not touches_ring and result.shape.sides() == @request.sides()
  }

  // Nor for a heart that has lost its notch, or an oval that has gained one.
  claim if result.verdict.hearts() > 0 {
    result.shape.notches() >= @request.notches()
      and (result.shape.notches() == 0 or @request.notches() != 0)
  }

  face = @recipe.pudding.face(cut.wall())
  rim = outline(face, :whole_face)
  shape = if @recipe.subject == :whole_face { rim } else { outline(face, @recipe.subject) }
  found = measure(shape)
  fit = best_fit(shape, @request)
  verdict = decide(not @recipe.is_safe(cut), found, measure(@request), fit.likeness)
  Slice { cut, face, rim, shape, found, fit, verdict }
}

// The search for a fair order asks this often, so it traces only what it must.
pub fn Order.is_passed_by(self, cut: Cut) -> Bool {
  claim if @slice(cut) returns slice { result == (slice.verdict.hearts() > 0) }

  if not @recipe.is_safe(cut) { return false }
  shape = @recipe.shape(cut)
  (found, wanted) = (measure(shape), measure(@request))

  // Finding the likeness is slow, so it's skipped for a shape that would fail even at 100% alike.
  decide(false, found, wanted, 100).hearts() > 0
    and decide(false, found, wanted, best_fit(shape, @request).likeness).hearts() > 0
}
