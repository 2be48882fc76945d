// Draws a few of an exercise's fillings at random, without listing the rest.
import big { Nat }
import random { Rng }
import siphash
import ./fillings { Fillings, with_name }
import ./templates { Filling }

// What --count and --seed ask for.
pub data Draw { count: Nat, seed: Nat }

// One blank's names. They're dealt like cards, so that each blank varies as much as it can. The
// first `fresh_count` haven't been dealt yet.
type Deck { names: List<Text>, fresh_count: Size }

type Dealer {
  fillings: read Fillings,
  rng: Rng,
  decks: List<Deck>,                 // in the order of the blanks
  used_up: Set<List<Text>> = Set(),  // names for the first few blanks, with no filling left to deal
}

// Returns `count` different fillings in their usual order, or all if there are fewer. An exercise's
// lesson and its position there give it random numbers of its own, whichever others are asked.
pub fn Draw.from(self, fillings: Fillings, lesson: Size, position: Size) -> List<Filling> {
  rng = random.new(siphash.siphash([0; 16], "{@seed} {lesson} {position}"))
  decks = fillings.template.blanks.map(blank => Deck(fillings.candidates_for(blank)))
  var dealer = Dealer { fillings, rng, decks }, drawn = List<Filling>()
  while Nat.from_u64(u64(drawn.size)) != @count { drawn.push(dealer.deal(Map()) else break) }

  fillings.template.in_order(drawn)
}

// Gives names to the rest of the blanks. Returns none if there's no new way to.
fn Dealer.deal(edit self, filling: Filling) -> Filling? {
  if @used_up.has(filling.values()) or not @fillings.can_finish(filling) { return none }
  next = filling.size
  if next == @decks.size {
    @used_up.add(filling.values())
    return filling
  }

  for tried in 0..@decks[next].names.size {
    name = @decks[next].turn_up(tried, edit @rng)
    whole = @deal(with_name(copy filling, @fillings.template.blanks[next], name)) else continue
    @decks[next].discard(tried)
    return whole
  }

  @used_up.add(filling.values())
  none
}

fn Deck.new(take names: List<Text>) -> Deck { Deck { fresh_count: names.size, names } }

// Picks a name from position `at` on, a fresh one if there is one, and moves it to that position.
fn Deck.turn_up(edit self, at: Size, edit rng: Rng) -> Text {
  end = if at < @fresh_count { @fresh_count } else { @names.size }
  @names.swap(at, rng.between(at, end - 1))
  @names[at]
}

// If the name had been dealt before, no fresh one would do, so the deck begins again.
fn Deck.discard(edit self, at: Size) {
  if at >= @fresh_count { @fresh_count = @names.size }
  @fresh_count -= 1
  @names.swap(at, @fresh_count)
}
