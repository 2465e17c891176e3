// Games that win the tour, in halls 5, 6 and 7.
import ./bots { Move }
import ./ceremony { Ceremony }
import ./game { Game }
import ./scripts { Script, paced }
import ./seating { Seating }

pub fn script(ceremony: Ceremony) -> Script {
  keys: Text = match ceremony {
    :awards => "_l_k.l_shk_jslhlhl_s.hkjl._khl.shj...k._js..kj_.jkhljl_..l_l.k_l.k_s.jsk........"
      + "_......js_k._s..klh.......jk...jksjjk.s_.jh.h_k_k.k_jh...js.khl_ksjh.j..kj..h..l"
      + "_hh.lh.hll.shs....j.kj.l.jk..jhlshlh.k..jl._skkj_k..kjskk.jj.sk.s.j_kl.l.hl.h.j."
      + "hs..lj..kj..j..k.....l.shl...........l..lhs.llhsllshh.ll_k..kjskl...hs"
    :wedding => "_lj_lj_kl_lj_h_kkk.h.h..ls.hh.k_jh._.h.k._lshjjsll...j.s.klhlhl......_.slhlh..l."
      + "....._sl.kj._skjkk...lhslhl.k....j_j..k...jkjkjk....j.h.lsh_k.j.khlsh.hls_.s.hsl"
      + "hhl_.hh.llhhl...hkj.k..k.jk.h.....l.hs...j.kjkj..jksj.lhs.llhsl.kj.kjhl_kshl_.l"
    :funeral => ".k_hk_jlj.hj_hh_hj_kllj.k_j.hsl_l.....l.l_..hhsk.jk..k..kj.js.khsl_.l.k_hsljls._"
      + "sll.l_hsl.h_j........._lshjs._.lk..h.j.kj.kj.hlhhl.hl.hh...hlshhl.sh.sll_.k...lh"
      + "s....lk...kj_skhlshlh.j.k_.sjhl....hhlk.sjh..._kj..kk.j._kjkh.lh.l..h..l.h.s...."
      + "....._.hl..h.jkj.j....skl.hlhl"
  }

  paced(keys, 5)
}

table move_for(key: Str) -> Move {
  "h"  => :hop(:left)
  "l"  => :hop(:right)
  "k"  => :hop(:up)
  "j"  => :hop(:down)
  " "  => :trick(:nudge)
  "s"  => :trick(:stifle)
  else => panic("that key makes no move")
}

// Plays the keys in that ceremony's hall, and then waits for the end. `look` sees every beat.
pub fn watch(ceremony: Ceremony, keys: Script, look: fn(Game)) -> Game {
  var game = Game.on_tour(Seating.new(5 + Int(ceremony)), ceremony), next = 0
  while game.outcome() is none {
    game.tick()
    if keys.get(next) is some((beat, key)) and beat == game.now {
      bots.make_move(edit game, move_for(key))
      next += 1
    }

    look(game)
  }

  game
}

pub fn play(ceremony: Ceremony, keys: Script) -> Game {
  watch(ceremony, keys, _ => {})
}

pub fn win(ceremony: Ceremony) -> Game { play(ceremony, script(ceremony)) }

test "these keys win each ceremony, with its score, its laughs and its cracks" {
  (ceremony, score, laughs, cracks) = each(
    (Ceremony.awards, 10_845, 67, "Mayor 721"),
    (Ceremony.wedding, 10_679, 54, "Aunt 66, Vicar 211"),
    (Ceremony.funeral, 10_889, 57, "Duke 144, Widow 361, Judge 516"),
  )
  var seen = List<Text>()
  game = watch(ceremony, script(ceremony), now => {
    for seat, guest in now.hall.seating.guests {
      has_cracked = guest.role is :dignitary and not now.hall.has_straight_face(seat)
      if has_cracked and not seen.any(crack => crack.starts_with(guest.name)) {
        seen.push("{guest.name} {now.now}")
      }
    }
  })

  expect game.is_won() and game.score == score and game.hall.laughs.size == laughs
  expect seen.join(", ") == cracks
}
