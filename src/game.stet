// One ceremony, from the first quiver to its outcome. This module knows nothing about the screen.
part game_beat, game_news, game_specs

import ./ceremony { Beat, Ceremony, Part, beats_per_second }
import ./hall {
  Hall, cracks_are_final, dates_new_laughs, giggles_end_in_stone, has_just_cracked,
  keeps_the_record, records_each_new_giggle, recovers_by, sources_were_giggling,
  spares_the_recovering, spreads_by_bursts, wears_down_dignitaries,
}
import ./mood { Giggle, Mood, Trick, longest_remaining, recovery_time }
import ./seating { Direction, Seat, Seating, distance, neighbor, row_of, seat_count }
import ./usher { Usher }

// The usher's last visit is an uproar.
pub const max_visits = 3
const usual_first_seat = 24  // row 3, seat 5

// Breath comes back by one at each beat.
pub const breath_per_trick = 20
pub const full_breath = 4 * breath_per_trick

const points_per_gaffe = 200
const points_per_crack = 500

pub type Outcome = survived | died_out | uproar

pub type Game {
  pub readonly ceremony: Ceremony,
  pub readonly hall: Hall,
  pub readonly host: Seat,  // The player is in this guest.
  pub readonly now: Beat = 0,
  pub readonly usher: Usher = :listening(0),
  pub readonly visits: Size = 0,
  pub readonly breath: Size = full_breath,
  pub readonly score: Size = 0,
  has_used_gaffe: Bool = false,
  pub readonly bulletin: Bulletin? = none,
}
  // The clock stays within the ceremony, which never changes.
  claim @now < @ceremony.total_beats()
  claim every pub method { @ceremony == old @ceremony }

  // The player is in a giggling guest, as long as there is one.
  claim @hall.moods[@host] is :giggling(_) or nobody_giggles(@hall)

  // The family tree never dates a laugh in the future, or before the one that caused it.
  claim every laugh in @hall.laughs {
    laugh.began <= @now
      and if laugh.source is some(source) { @hall.laughs[source].began <= laugh.began }
  }

  // However the game is played, no guest starts two giggles within twenty seconds.
  claim every later in 0..@hall.laughs.size {
    every earlier in 0..later {
      if @hall.laughs[earlier].seat == @hall.laughs[later].seat {
        @hall.laughs[later].began - @hall.laughs[earlier].began > 20 * beats_per_second
      }
    }
  }

  // That's because nobody can be calm again any sooner.
  claim every laugh in @hall.laughs {
    @now + soonest_calm(@hall.moods[laugh.seat]) - laugh.began > 20 * beats_per_second
  }

  // No play keeps one guest going for more than 13.4 seconds, so the giggle has to move on.
  claim every seat in 0..seat_count {
    if @hall.moods[seat] is :giggling(giggle) {
      @now + longest_remaining(giggle) <= @hall.laughs[giggle.laugh].began + 134
    }
  }

  // The hall's rules also hold across a whole move or beat, however often that changes the hall.
  claim every pub method { keeps_the_record(old @hall, @hall) }
  claim every pub method { sources_were_giggling(old @hall, @hall) }
  claim every pub method { records_each_new_giggle(old @hall, @hall) }
  claim every pub method { spares_the_recovering(old @hall, @hall) }
  claim every pub method { giggles_end_in_stone(old @hall, @hall) }
  claim every pub method { cracks_are_final(old @hall, @hall) }

  // The record and the recoveries both keep the ceremony's time, so no key can hurry a recovery.
  claim every pub method { dates_new_laughs(old @hall, @hall, @now) }
  claim every pub method { recovers_by(old @hall, @hall, @now - old @now) }

  // The usher comes closer only while the noise is more than the ceremony covers.
  claim every pub method {
    if @usher.steps() > (old @usher).steps() or @visits != old @visits {
      (old @hall).noise() > @ceremony.part_at(old @now).cover
    }
  }

  // A visit is counted just when he arrives, and nothing else turns a calm guest stony.
  claim every pub method {
    @visits
      == old @visits + if old @usher is :listening(_) and @usher is :glaring(_, _) { 1 } else { 0 }
  }
  claim every pub method {
    every seat in 0..seat_count {
      if (old @hall).moods[seat] is :calm and @hall.moods[seat] is :stony(_) {
        @visits > old @visits and @usher is :glaring(row, _) and row == row_of(seat)
      }
    }
  }

  // News stays until it's 2.5 seconds old or untrue, unless something is told in its place.
  claim every pub method {
    if old @bulletin is some(before) and is_current(self, before) {
      @bulletin == old @bulletin or @bulletin?.told == @now
    }
  }

  // It's then forgotten, so that only telling it again can bring it back.
  claim every pub method {
    if has_no_stale_news(old self) { has_no_stale_news(self) }
  }
  claim every pub method {
    @bulletin is none or @bulletin == old @bulletin or @bulletin?.told == @now
  }

  // Once the game is over, nothing changes its outcome, its score or its record.
  claim every pub method {
    if (old self).outcome() is not none { identical(self, old self) }
  }

pub fn Game.new(
  take plan: Seating,
  ceremony: Ceremony = :awards,
  first: Seat = usual_first_seat,
) -> Game {
  claim opens_in(result, first)

  Game { ceremony, hall: Hall.new(plan, first), host: first }
}

pub fn Game.on_tour(take plan: Seating, ceremony: Ceremony) -> Game {
  for dignitary in ceremony.program.dignitaries { plan.make_way_for(dignitary) }
  Game.new(plan, ceremony)
}

pub fn Game.part(self) -> read Part { @ceremony.part_at(@now) }

// Returns none while the game goes on.
pub fn Game.outcome(self) -> Outcome? {
  claim if result is none or result == :survived { @hall.moods[@host] is :giggling(_) }
  claim if result == :died_out { nobody_giggles(@hall) }
  claim (result == :uproar) == (@visits >= max_visits)
  claim if result is none or result == :survived {
    (result == :survived) == (@now == @ceremony.total_beats() - 1)
  }

  if @visits >= max_visits { return :uproar }
  if @hall.moods[@host] is not :giggling(_) { return :died_out }
  if @now == @ceremony.total_beats() - 1 { :survived } else { none }
}

pub fn Game.is_won(self) -> Bool {
  claim result
    == (@outcome() == :survived
      and every seat in 0..seat_count { not @hall.has_straight_face(seat) })

  @outcome() == :survived and @hall.straight_faces().is_empty()
}

type Event = hop(Direction) | trick(Trick) | beat

// Every change to a game comes through here. An event's handler only returns its news, if it has
// any.
fn Game.handle(edit self, event: Event) {
  if @outcome() is not none { return }
  news = match event {
    :hop(direction) => @handle_hop(direction)
    :trick(trick) => @handle_trick(trick)
    :beat => @handle_beat()
  }

  @update_bulletin(news)
}

// Moves the player to a neighbor who is already giggling, or who catches it now.
pub fn Game.hop(edit self, direction: Direction) {
  // A hop takes no time and no breath, earns nothing and doesn't move the usher.
  claim identical(self, Game { ..old self, hall: @hall, host: @host, bulletin: @bulletin })
  claim @hall.composures == (old @hall).composures

  // It reaches the neighbor whenever the rules allow, and changes nobody else.
  claim @host
    == if (old self).outcome() is none
        and neighbor(old @host, direction) is some(next)
        and can_hop(old @hall, old @host, next) {
          next
        } else {
          old @host
        }

  claim every seat in 0..seat_count {
    @hall.moods[seat] == (old @hall).moods[seat]
      or (seat == @host and (old @hall).moods[seat] is :calm)
  }

  @handle(:hop(direction))
}

fn Game.handle_hop(edit self, direction: Direction) -> News? {
  target = try neighbor(@host, direction)
  if @hall.has_straight_face(target) { return :too_dignified(target) }
  match @hall.moods[target] {
    :giggling(_) => {
      @host = target
      none
    }
    :stony(_) => :bounced_off(target)
    :calm => if @hall.pass(@host, target, @now) {
      @host = target
      :caught(target)
    } else {
      :too_faint(@host)
    }
  }
}

// Nudges or stifles the host. A trick that has no effect costs no breath.
pub fn Game.play_trick(edit self, trick: Trick) {
  claim @now == old @now and @usher == old @usher and @host == old @host
  claim @hall.composures == (old @hall).composures
  claim every seat in 0..seat_count {
    seat == @host or @hall.moods[seat] == (old @hall).moods[seat]
  }

  // A trick that can work does, and is paid for. Only a nudge on a gaffe earns, and just once.
  claim if (old self).outcome() is none
      and old @breath >= breath_per_trick
      and (old @hall).moods[@host].giggle()?.after(trick) is some(next) {
    @hall.moods[@host] == :giggling(next)
      and if trick is :nudge and (old self).is_gaffe_open() {
        @breath == full_breath and @score > old @score and not @is_gaffe_open()
      } else {
        @breath == old @breath - breath_per_trick
          and @score == old @score
          and @has_used_gaffe == old @has_used_gaffe
      }
  } else {
    identical(self, Game { ..old self, bulletin: @bulletin })
  }

  // The claim above shares `is_gaffe_open` with the code, so this one does without it.
  claim if @score != old @score {
    @ceremony.is_funny(@now) and not old @has_used_gaffe and @has_used_gaffe
  }

  @handle(:trick(trick))
}

fn Game.handle_trick(edit self, trick: Trick) -> News? {
  if @breath < breath_per_trick { return :out_of_breath }
  if not @hall.play_trick(@host, trick) { return :no_effect(trick, @host) }
  @breath -= breath_per_trick
  if trick is :nudge and @is_gaffe_open() { @pay_for_gaffe() } else { none }
}

fn Game.pay_for_gaffe(edit self) -> News {
  bonus = points_per_gaffe * @part().kind.daring
  @score += bonus
  @breath = full_breath
  @has_used_gaffe = true
  :well_timed(bonus)
}

pub fn Game.can_nudge(self) -> Bool {
  @outcome() is none
    and @breath >= breath_per_trick
    and @hall.moods[@host].giggle()?.after(:nudge) is not none
}

// True while a nudge that works would be rewarded, which it is once for each gaffe.
pub fn Game.is_gaffe_open(self) -> Bool { @ceremony.is_funny(@now) and not @has_used_gaffe }
