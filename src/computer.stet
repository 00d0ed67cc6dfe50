// How a computer farmer chooses a gate.
import ./field { Farmer, Harvests }
import ./game { Game }

// How much a farmer cares about a sack of their own, and how much they grudge one to the rival
// who's doing better and to the one who's doing worse. A grudge below zero is gladness.
pub table Temper | own: Int | stronger_rival: Int | weaker_rival: Int {
  steady         | 5        | 1                   | 1
  jealous        | 4        | 2                   | 1
  gentle         | 5        | -1                  | -1
}

// Which kind of computer farmers the player faces.
pub type Rivals = usual | gentle

// Returns none for the person at the keyboard.
pub table temper_of(farmer: Farmer, rivals: Rivals) -> Temper? {
  :you  | _       => none
  :mara | :usual  => :steady
  :osk  | :usual  => :jealous
  _     | :gentle => :gentle
}

fn Temper.appeal(self, farmer: Farmer, outlook: Harvests) -> Int {
  one = outlook.sacks[(Int(farmer) + 1) % 3]
  other = outlook.sacks[(Int(farmer) + 2) % 3]
  @own * outlook.of(farmer) - @stronger_rival * max(one, other) - @weaker_rival * min(one, other)
}

// All three harvests count. If a gate gives the farmer no less and neither rival more, and it
// changes any of the three, a usual farmer prefers it.
pub proof fn every_harvest_counts(
  temper: Temper,
  farmer: Farmer,
  better: Harvests,
  worse: Harvests,
) {
  require temper is not :gentle
  require better != worse and better.of(farmer) >= worse.of(farmer)
  require every rival: Farmer { rival == farmer or better.of(rival) <= worse.of(rival) }
  claim temper.appeal(farmer, better) > temper.appeal(farmer, worse)
}

// They all count for a gentle farmer too, who never prefers a gate just because it hurts someone.
// If a gate gives nobody less, and it changes any of the three, the farmer prefers it.
pub proof fn a_gentle_farmer_is_glad_of_every_sack(
  farmer: Farmer,
  better: Harvests,
  worse: Harvests,
) {
  require better != worse
  require every anyone: Farmer { better.of(anyone) >= worse.of(anyone) }
  claim if temper_of(farmer, :gentle) is some(temper) {
    temper.appeal(farmer, better) > temper.appeal(farmer, worse)
  }
}

// Mara and Osk score an outlook as NOTES.md says.
pub proof fn each_has_their_own_score(outlook: Harvests) {
  spec you = outlook.of(:you)
  spec mara = outlook.of(:mara)
  spec osk = outlook.of(:osk)
  claim every rivals: Rivals { temper_of(:you, rivals) is none }
  claim temper_of(:mara, :usual) is some(temper)
    and temper.appeal(:mara, outlook) == 5 * mara - you - osk
  claim temper_of(:osk, :usual) is some(temper)
    and temper.appeal(:osk, outlook) == 4 * osk - 2 * max(you, mara) - min(you, mara)
  claim temper_of(:mara, :gentle) is some(temper)
    and temper.appeal(:mara, outlook) == 5 * mara + you + osk
  claim temper_of(:osk, :gentle) is some(temper)
    and temper.appeal(:osk, outlook) == 5 * osk + you + mara
}

// Returns the allowed gate with the most appealing outlook, or the first of them in a tie. In a
// match, the outlook includes the sacks that were `banked` in earlier seasons.
pub fn choose_gate(game: Game, farmer: Farmer, temper: Temper, banked: Harvests) -> Size {
  require game.stage() == :turn(farmer)
  claim game.refusal(result) is none
  claim every gate in 0..game.canal.gates.size {
    if game.refusal(gate) is none {
      temper.appeal(farmer, banked.plus(game.outlook_after(gate)))
        <= temper.appeal(farmer, banked.plus(game.outlook_after(result)))
    }
  }

  // Of equal gates it takes the earliest, so every allowed gate before it is worse.
  claim every gate in 0..result {
    if game.refusal(gate) is none {
      temper.appeal(farmer, banked.plus(game.outlook_after(gate)))
        < temper.appeal(farmer, banked.plus(game.outlook_after(result)))
    }
  }

  allowed =
    List.filled_by(game.canal.gates.size, gate => gate).filter(gate => game.refusal(gate) is none)
  allowed.max_by(gate => temper.appeal(farmer, banked.plus(game.outlook_after(gate))))
    else panic("a valley has two gates, and only one is held")
}
