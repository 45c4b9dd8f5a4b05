import big { Integer }
import ./comparison { Comparison }
import ./dwarfed { SetAside }
import ./expr { Expr }
import ./questions { Pair, Question }
import ./signs { Signs }

// What the facts say about an expression.
pub data Assessment {
  // The signs that couldn't be ruled out.
  signs: Signs,

  // The declarations of negligibility that `signs` rests on. There are none if it can be found
  // without them.
  relies_on: List<Comparison>,

  // It's enough that in each of those, the large side is over this many times the small one.
  margin: Integer,

  // What's left once the dwarfed terms are set aside. If its terms oppose each other they may
  // nearly cancel, and the dwarfed ones then matter. `signs` allows for that.
  kept: Expr,
  set_aside: List<SetAside>,

  // Each two kept terms that may push opposite ways, and that the facts don't put in order. It's
  // empty if the sign is definite.
  open_comparisons: List<Pair>,

  // What would settle the sign, which is nothing just when it's definite. Declare the answers and
  // assess again. Signs are asked for before sizes, so there may then be more.
  questions: List<Question>,
}
