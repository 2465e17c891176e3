// The line of news: what can be told, which piece wins, and how long it stays.
part of game

const news_time = 25  // beats

// Something that the player should be told.
pub type News =
  | caught(Seat)
  | bounced_off(Seat)
  | too_dignified(Seat)
  | too_faint(Seat)
  | carried_on(Seat)
  | hushed(row: Int)
  | well_timed(points: Size)
  | cracked(List<Seat>, points: Size)
  | out_of_breath
  | no_effect(Trick, Seat)

// The news that the screen has now, and when it was told.
pub data Bulletin { news: News, told: Beat }

// A beat has room for one piece of news. A crack matters most, then a glare, and then where the
// player has gone.
fn news_of_a_beat(take crack: News?, hushed_row: Int?, refuge: Seat?) -> News? {
  if crack is not none { return crack }
  if hushed_row is some(row) { return :hushed(row) }
  :carried_on(try refuge)
}

// Fresh news replaces what was there. Without any, that stays until it's old or untrue.
fn Game.update_bulletin(edit self, take fresh: News?) {
  if take fresh is some(news) {
    @bulletin = Bulletin { news, told: @now }
  } else if @bulletin is some(shown)
      and (@now - shown.told >= news_time or not @is_still_true(shown.news)) {
    @bulletin = none
  }
}

// Some news tells of an event, and stays true. The rest says how things stand, which can change.
fn Game.is_still_true(self, news: News) -> Bool {
  match news {
    :caught(_) | :hushed(_) | :cracked(_, _) => true
    :well_timed(_) => @breath == full_breath
    :bounced_off(seat) => @hall.moods[seat] is :stony(_)
    :too_dignified(seat) => @hall.has_straight_face(seat)
    :too_faint(seat) => @hall.moods[seat] is :giggling(giggle) and not giggle.stage.is_catching
    :carried_on(seat) => seat == @host
    :out_of_breath => @breath < breath_per_trick
    :no_effect(trick, seat) => @hall.moods[seat].giggle()?.after(trick) is none
  }
}
