import big { Integer }
import ./comparison { Comparison }
import ./dwarfed { SetAside }
import ./expr { Expr }
import ./questions { Pair, Question }
import ./roughly { RoughForm }
import ./signs { Signs }

// What the facts say about an expression.
pub data Assessment {
  // The signs that couldn't be ruled out.
  signs: Signs,

  // The divisors that may be zero. If there are any, all three signs are left, nothing is set
  // aside, and the open comparisons and questions are about them.
  doubtful_divisors: List<Expr>,

  // The declarations of negligibility that it takes to find `signs`, and to show that the other
  // divisors aren't zero. There are none if that can be done without them.
  relies_on: List<Comparison>,

  // It's enough that in each of those, the large side is over this many times the small one.
  margin: Integer,

  // What's left once the dwarfed terms are set aside. If its terms oppose each other they may
  // nearly cancel, and the dwarfed ones then matter. `signs` allows for that, and a dwarfed term is
  // kept where it's known to matter. A ratio's terms are those of its top, over the whole bottom.
  kept: Expr,
  set_aside: List<SetAside>,

  // A ratio with the dwarfed terms of its top and bottom dropped. There's none if nothing can be
  // dropped, or it isn't a ratio. `signs` doesn't depend on it.
  rough_form: RoughForm?,

  // Each two kept terms that may push opposite ways, and that the facts don't put in order. It's
  // empty if the sign is definite.
  open_comparisons: List<Pair>,

  // What would settle the sign, which is nothing just when it's definite. Declare the answers and
  // assess again. If a sign was asked for, there may then be more.
  questions: List<Question>,
}

// A report for people, with a line for each thing to say.
pub Assessment is Shown {
  fn text(self) -> Text {
    var lines: List<Text> = ["sign: {@signs.words}"]
    for divisor in @doubtful_divisors { lines.push("may divide by zero: {divisor}") }
    for comparison in @relies_on { lines.push("relies on: {comparison}") }
    if not @relies_on.is_empty() { lines.push("margin: a ratio above {@margin} is enough") }

    lines.push("kept: {@kept}")
    for aside in @set_aside {
      lines.push("set aside: {aside.term}, as {all_of(aside.because)}")
    }

    if @rough_form is some(rough) {
      lines.push("roughly: {rough.form}, as {all_of(rough.because)}")
    }

    for pair in @open_comparisons { lines.push("open: {pair}") }
    for question in @questions { lines.push("to settle: {question}") }
    lines.join("\n")
  }
}

fn all_of(reasons: [Comparison]) -> Text { reasons.map(reason => "{reason}").join(" and ") }
