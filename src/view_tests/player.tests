// The player whom this folder's tests use. They press keys and look at the screen, with no
// terminal.
import extra/term_ui as ui
import extra/tui { Frame }
import ../app { App }
import ../ceremony { Ceremony }
import ../fixtures { seating_with }
import ../game { Game }
import ../metronome { Metronome }
import ../reading { Panes }
import ../scripts { Script }
import ../view
import ../winners

pub const right = "\x1b[C"
pub const enter = "\r"

pub data Player {
  app: App,
  session: ui.Session = ui.Session.new((80, 24)),
  metronome: Metronome = Metronome.new(),
  frame: Frame = Frame.new((0, 0)),  // what they saw when they last looked
  screen: Text = "",                 // that frame's text
}

// Where a player can start

pub fn Player.new(take app: App) -> Player {
  var player = Player { app }
  player.look()
  player
}

// In the midst of a single game, which the screen says is in hall 7.
pub fn Player.playing(take game: Game) -> Player {
  Player.new(App { seed: 7, game, screen: :playing })
}

// The guests are called G0, G1 and so on, and those around the player are strangers.
pub fn Player.among_strangers() -> Player {
  Player.playing(Game.new(seating_with(friends: [0, 1, 11], honkers: [2])))
}

// At the first beat of the single game.
pub fn Player.in_hall_5() -> Player {
  var player = Player.new(App.new(5))
  player.press(" ")
  player
}

// On the closing screen of the single game in hall 5.
pub fn Player.at_the_close_of(script: Script) -> Player {
  var player = Player.in_hall_5()
  player.play_to_the_close(script)
  player
}

// On the card of the tour's first ceremony.
pub fn Player.on_tour(seed: u32, first: Ceremony) -> Player { Player.new(App.on_tour(seed, first)) }

// At the first beat of the tour's awards, in hall 5.
pub fn Player.before_the_mayor() -> Player {
  var player = Player.on_tour(5, :awards)
  player.press(" ")
  player
}

pub type Scene = title | card | playing | paused | last_look | closing | won | total | too_small

pub fn Player.at(scene: Scene) -> Player {
  var player = Player.among_strangers()
  player.wait(10)
  match scene {
    :title => player.app = App.new(7)
    :card => player.app = App.on_tour(7, :wedding)
    :playing => {}
    :paused => player.press("p")
    :last_look => player.wait(65)
    :closing => {
      player = Player.at_the_close_of(scripts.tall_game)
      player.press(right)
    }
    :won | :total => {
      player.app = App.on_tour(7, :funeral)
      player.skip_to_the_close_of(winners.win(:funeral))
      if scene is :total { player.press(enter) }
    }
    :too_small => player.resize((40, 10))
  }

  player.look()
  player
}

// What a player can do

pub fn Player.look(edit self) {
  @frame = @session.render((edit provider) => with ui.View = edit provider {
    view.show(edit @app, edit @metronome)
  })

  @screen = @frame.text()
}

pub fn Player.press(edit self, keys: Str) {
  @session.send_keys(keys)
  @look()
}

pub fn Player.resize(edit self, size: (Int, Int)) {
  @session.resize(size)
  @look()
}

pub fn Player.wait(edit self, beats: Int) {
  for _ in 0..beats {
    @session.advance(100ms)
    @look()
  }
}

pub fn Player.wait_until(edit self, beat: Int) { @wait(beat - @app.game.now) }

// Lets time go by as the real loop does, which wakes for each timer, but `lateness` after it's due.
pub fn Player.spend(edit self, time: Duration, lateness: Duration = 0s) {
  var left = time
  while left > 0s {
    step = if @session.next_timeout() is some(due) { min(due + lateness, left) } else { left }
    @session.advance(step)
    @look()
    left -= step
  }
}

// Presses the keys whose beats are still to come. With `until`, it stops at just that beat, and can
// be called again for the rest.
pub fn Player.follow(edit self, script: Script, until: Int? = none) {
  for (beat, keys) in script {
    if beat <= @app.game.now or (until is some(end) and beat > end) { continue }
    @wait_until(beat)
    @press(keys)
  }

  if until is some(end) { @wait_until(end) }
}

pub fn Player.play_to_the_close(edit self, script: Script = []) {
  @follow(script)
  while @app.screen is :playing { @wait(1) }
}

// Shows the closing screen of a game that was played elsewhere.
pub fn Player.skip_to_the_close_of(edit self, take game: Game) {
  @app.game = game
  @app.show_family_tree()
  @look()
}

pub fn Player.select(edit self, laugh: Size) {
  if edit @app.screen is :closing(_, selected) { selected = laugh }
  @look()
}

// What a player can see

pub fn Player.sees(self, text: Str) -> Bool { @screen.contains(text) }

pub fn Player.news(self) -> Text { reading.news(@screen) }

// What the screen says of the player's guest, between the bar of their time and the breath.
pub fn Player.guest_line(self) -> Text {
  @screen.lines()[21].cut_text("Breath").0.trim().cut(' ').1 else panic("the player has no guest")
}

pub fn Player.panes(self) -> Panes { reading.panes(@frame) }

pub fn Player.offers(self, name: Str) -> Bool { @panes().caption.offer == "w start from {name}" }

// Waits for the beat, and counts the ♦ in the hall.
pub fn Player.diamonds_at(edit self, beat: Int) -> Size {
  @wait_until(beat)
  @screen.count("♦")
}

// The lines of the total's screen that have a score, with single spaces.
pub fn Player.scores(self) -> List<Text> {
  @screen.lines().filter(line => line.contains(",")).map(line => line.words().list().join(" "))
}

// Spends the time, and says whether the giggle died out in its last millisecond.
pub fn Player.dies_out_after(edit self, time: Duration) -> Bool {
  @spend(time - 1ms)
  was_alive = not @sees("THE GIGGLE HAS DIED OUT")
  @spend(1ms)
  was_alive and @sees("THE GIGGLE HAS DIED OUT")
}
