// Runs generated parties on the server and on a plain model, which is written from SPEC.md and
// NOTES.md and shares no code with it. This checks what the proofs leave out: that each route hands
// on what it was sent, and sends back what the proved functions return. It has its own party and
// reply types, since lettered.tests reads replies with the program's.
import json { Json }
import random
import server/scenarios { Reply, TestClient, kill, start }
import ./scenes { add_household, add_moment, invite, party_time, sign_up, upload, with_server }

// There are few of each thing, so that actions often meet.
type File = cake | thread | tears | bow
type Family = kim | lee
type Pictured = nobody | one(Family) | both
type Seconds = Int where 0 <= it <= 9
type Stars = Int where 1 <= it <= 5

// What a wrong clock reads as the party starts, in seconds since 1970.
table WrongClock | reads: Int {
  reset          | 0
  nearly_2010    | 1_262_303_995  // It reaches 2010 at second 5.
}

// The parents sent it if `sender` is none.
data Upload {
  sender: Family?,
  file: File,
  seconds: Seconds,
  clock: WrongClock?,
  stars: Stars,
  pictured: Pictured,
}

data Correction { file: File, seconds: Seconds?, pictured: Pictured? }

type Files = List<File> where it.size <= 3
data Picks { family: Family, pinned: Files = [], vetoed: Files = [], deferred_cover: File? = none }

// A PUT of picks, which leaves out a list that's none.
data Lists { family: Family, pinned: Files?, vetoed: Files? }

// What's wrong with an upload that's otherwise good.
type Slip = unknown_field | unknown_household | no_stars | empty_file

type Action =
  | upload(Upload)
  | slip(Upload, Slip)
  | correct(Correction)
  | hide(File)
  | show(File)
  | delete(File)
  | pick(Lists)
  | keep(Family)
  | set_cover(File)
  | clear_cover
  | set_gap(Seconds)
  | crash

type Uploads = List<Upload> where it.size <= 6
type Actions = List<Action> where it.size <= 10

fn Pictured.has(self, family: Family) -> Bool { self is :both or self == :one(family) }

// The time that's sent, in seconds from the party's start.
fn Upload.dated(self) -> Int {
  clock = @clock else return @seconds
  clock.reads + @seconds - party_time(0).seconds()
}

fn File.id(self) -> Text { scenes.id_of(@name) }

// The model merges nothing. It keeps what was sent, and works out the rest when it's asked.
data Model {
  uploads: List<Upload> = [],
  corrections: List<Correction> = [],
  hidden: List<File> = [],
  picked: List<Picks> = [],
  cover: File? = none,
  gap: Int = 2,
}

fn Model.copies(self, file: File) -> List<Upload> { @uploads.filter(sent => sent.file == file) }

fn Model.files(self) -> List<File> { File.all.filter(file => not @copies(file).is_empty()) }

fn Model.correction(self, file: File) -> Correction? {
  @corrections.last_where(made => made.file == file)
}

fn Model.picks(self, family: Family) -> Picks {
  @picked.last_where(picks => picks.family == family) else Picks { family }
}

fn Model.eligible(self, family: Family) -> List<File> {
  @files().filter(file => not @hidden.has(file) and not @picks(family).vetoed.has(file))
}

fn Model.seconds(self, file: File) -> Int {
  times = @copies(file).map(sent => sent.dated())
  @correction(file)?.seconds
    else times.filter(seconds => "{party_time(seconds)}" >= "2010").min()
    else times.min()
    else panic("it has a copy")
}

fn Model.shows(self, file: File, family: Family) -> Bool {
  if @correction(file)?.pictured is some(pictured) { return pictured.has(family) }
  @copies(file).any(sent => sent.pictured.has(family))
}

fn Model.votes(self, file: File) -> List<Int> {
  senders: List<Family?> = [none, Family.kim, Family.lee]
  senders.filter_map(sender => @copies(file).last_where(sent => sent.sender == sender)?.stars)
}

// How many bursts have begun by the time of this file.
fn Model.burst(self, file: File) -> Int {
  times = Set.of(@files().map(other => @seconds(other))).keys()
  times.count(
    time => time <= @seconds(file) and not times.any(earlier => time - @gap <= earlier < time)
  )
}

// Whether the family's selection could have all of these files, which may repeat.
fn Model.fits(self, family: Family, files: [File]) -> Bool {
  size = Set.of(files).size
  size <= counts[Int(family)] and Set.of(files.map(file => @burst(file))).size == size
}

// Returns the status that the server should answer with. The model doesn't choose pictures, so it's
// given those that each family last got.
fn Model.apply(edit self, action: Action, selections: [List<File>]) -> Int {
  had = @files()
  match action {
    :upload(sent) => {
      @uploads.push(sent)
      return if had.has(sent.file) { 200 } else { 201 }
    }
    :slip(_, _) => return 400
    :correct(made) if had.has(made.file) => @corrections.push(made)
    :hide(file) if had.has(file) => @hidden.push(file)
    :show(file) if had.has(file) or @hidden.has(file) => @hidden.retain(other => other != file)
    :delete(file) if had.has(file) => {
      @uploads.retain(sent => sent.file != file)
      @corrections.retain(made => made.file != file)
      if @cover == file { @cover = none }
    }
    :correct(_) | :hide(_) | :show(_) | :delete(_) => return 404
    :pick(sent) => {
      earlier = @picks(sent.family)
      var picks = copy earlier
      if sent.pinned is some(pinned) { picks = Picks { ..picks, pinned, deferred_cover: none } }
      if sent.vetoed is some(vetoed) { picks.vetoed = vetoed }  // Nothing else ends a veto.
      files = picks.pinned + picks.vetoed
      known = had + earlier.pinned + earlier.vetoed
      if files.any(file => files.count(other => other == file) > 1 or not known.has(file)) {
        return 400
      }

      @picked.push(picks)
      return 200
    }
    :keep(family) => {
      (earlier, got) = (@picks(family), selections[Int(family)])
      pinned = earlier.pinned.filter(file => got.has(file))
        + got.filter(file => not earlier.pinned.has(file) and @cover != file)
      deferred_cover = @eligible(family).first_where(file => @cover == file and not got.has(file))
      @picked.push(Picks { ..earlier, pinned, deferred_cover })
      return 200
    }
    :set_cover(file) => {
      if not had.has(file) { return 400 }
      @cover = file
      return 200
    }
    :clear_cover => @cover = none
    :set_gap(gap) => {
      @gap = gap
      return 200
    }
    :crash => return 200
  }

  204
}

// The Kims' count is 1 and the Lees' is 3. The one key moment is from second 3 up to second 6.
data Party { parents: TestClient, households: List<Text>, guests: List<TestClient>, moment: Text }

const counts = [1, 3]

fn hold_party() -> Party {
  parents = sign_up("ann")
  households = Family.all.map(family => add_household(parents, family.name, counts[Int(family)]))
  guests = Family.all.map(family => invite(parents, households[Int(family)], family.name))
  Party { parents, households, guests, moment: add_moment(parents, "Doljabi", 3, 6) }
}

fn Party.ids(self, is_in: fn(Family) -> Bool) -> List<Text> {
  Family.all.filter(is_in).map(family => @households[Int(family)])
}

data CorrectionForm is Json { taken_at: Moment?, households: List<Text>? }

fn Party.path(self, family: Family) -> Text { "/households/{@households[Int(family)]}" }

data PicksForm is Json { pinned: List<Text>?, vetoed: List<Text>? }

fn picks_form(pinned: Files?, vetoed: Files?) -> Text {
  json.encode(PicksForm {
    pinned: pinned?.map(file => file.id()),
    vetoed: vetoed?.map(file => file.id()),
  })
}

fn File.as_cover(self) -> Text { json.object().put("photo", @id()).finish() }

fn Party.upload(self, sent: Upload, slip: Slip? = none) -> Reply {
  client = if sent.sender is some(family) { @guests[Int(family)] } else { @parents }
  file = if slip is some(:empty_file) { "" } else { sent.file.name }
  stars = if slip is some(:no_stars) { 0 } else { Int(sent.stars) }
  more = match slip {
    some(:unknown_field) => "&caption=hi"
    some(:unknown_household) => "&household=nobody"
    else => ""
  }

  upload(client, file, sent.dated(), stars, @ids(family => sent.pictured.has(family)), more)
}

// Returns the reply's status.
fn Party.send(self, action: Action) -> Int {
  reply = match action {
    :upload(sent) => @upload(sent)
    :slip(sent, slip) => @upload(sent, slip)
    :correct(made) => @parents.put(
      "/photos/{made.file.id()}/correction",
      json.encode(CorrectionForm {
        taken_at: made.seconds.map(seconds => party_time(seconds)),
        households: made.pictured.map(pictured => @ids(family => pictured.has(family))),
      }),
    )
    :hide(file) => @parents.put("/photos/{file.id()}/hidden", "")
    :show(file) => @parents.delete("/photos/{file.id()}/hidden")
    :delete(file) => @parents.delete("/photos/{file.id()}")
    :pick(sent) => @parents.put("{@path(sent.family)}/picks", picks_form(sent.pinned, sent.vetoed))
    :keep(family) => @parents.post("{@path(family)}/picks/keep", "")
    :set_cover(file) => @parents.put("/cover", file.as_cover())
    :clear_cover => @parents.delete("/cover")
    :set_gap(gap) => @parents.put("/settings", json.object().put("burst_seconds", gap).finish())
    :crash => {
      kill()
      start([])
      @parents.get("/healthz")
    }
  }

  reply.status()
}

data Listed {
  id: Text,
  taken_at: Moment,
  rating: F64,
  households: Set<Text>,
  senders: Int,
  burst: Int,
  moment: Text?,
  is_hidden: Bool,
}

data Pool is Json { photos: List<Listed> }

fn check_pool(party: Party, model: Model) {
  expected = model.files().map(file => {
    (seconds, votes) = (model.seconds(file), model.votes(file))
    Listed {
      id: file.id(),
      taken_at: party_time(seconds),
      rating: (F64(votes.sum() * 100) / F64(votes.size)).round() / 100.0,
      households: Set.of(party.ids(family => model.shows(file, family))),
      senders: votes.size,
      burst: model.burst(file),
      moment: if 3 <= seconds < 6 { party.moment } else { none },
      is_hidden: model.hidden.has(file),
    }
  })

  listed = json.decode<Pool>(party.parents.get("/photos").body).photos
  expect listed == expected.sorted_by(photo => (photo.taken_at, photo.id))

  for family in Family.all {
    ids = model.uploads.filter(sent => sent.sender == family).map(sent => sent.file.id())
    reply = party.parents.get("/photos?sender={party.households[Int(family)]}")
    expect json.decode<Pool>(reply.body).photos == listed.filter(photo => ids.has(photo.id))
  }
}

fn check_cover(party: Party, model: Model) {
  reply = party.parents.get("/cover")
  expect if model.cover is some(file) {
    reply.body == file.as_cover()
  } else {
    reply.status() == 404
  }
}

data Sent { id: Text, shows_household: Bool }
data Selection is Json { cover: Text?, pictures: List<Sent> }

// Checks what a household's guests can get, and returns their selection.
fn check_guest(party: Party, model: Model, family: Family) -> List<File> {
  guest = party.guests[Int(family)]
  (picks, eligible) = (model.picks(family), model.eligible(family))
  for file in File.all {
    reply = guest.get("/photos/{file.id()}")
    expect if eligible.has(file) { reply.body == file.name } else { reply.status() == 404 }
  }

  path = "{party.path(family)}/selection"
  Selection { cover, pictures: sent } = json.decode<Selection>(guest.get(path).body)
  files = sent.filter_map(picture => eligible.first_where(file => file.id() == picture.id))
  expect files.size == sent.size
  expect sent.map(picture => picture.shows_household)
    == files.map(file => model.shows(file, family))

  // It has one picture from each of as many bursts as it has room for, in order of time.
  bursts = files.map(file => model.burst(file))
  expect bursts == Set.of(bursts).keys().sorted()
  expect files.size
    == min(counts[Int(family)], Set.of(eligible.map(file => model.burst(file))).size)
  expect files.any(file => model.shows(file, family))
    == eligible.any(file => model.shows(file, family))

  // It has an eligible cover if that fits beside a picture of the household, and beside the pins
  // that it got if that cover is deferred.
  own = eligible.filter(file => model.shows(file, family))
  due = eligible.first_where(file => {
    needed =
      files.filter(other => picks.deferred_cover == file and picks.pinned.has(other)) + [file]
    model.cover == file
      and model.fits(family, needed)
      and (own.is_empty() or own.any(other => model.fits(family, needed + [other])))
  })

  expect files.first_where(file => model.cover == file) == due and cover == due?.id()
  files
}

data Missed { wish: Text, photo: Text?, reason: Text }
data Explained is Json { unmet: List<Missed> }

// Checks what the parents are told of a household's picks and cover, when its selection is `got`.
fn check_picks(party: Party, model: Model, family: Family, got: [File]) {
  picks = model.picks(family)
  expect party.parents.get("{party.path(family)}/picks").body
    == picks_form(picks.pinned, picks.vetoed)

  var wished = picks.pinned.map(file => ("pin", file))
  if model.cover is some(cover) { wished.insert(0, ("cover", cover)) }
  missed = wished.filter(((_, file)) => not got.has(file)).map(((wish, file)) => {
    reason = if not model.files().has(file) {
      "not_enough_photos"
    } else if model.hidden.has(file) {
      "hidden"
    } else if picks.vetoed.has(file) {
      "vetoed"
    } else if got.any(other => model.burst(other) == model.burst(file)) {
      "same_burst"
    } else {
      "selection_full"
    }

    Missed { wish, photo: file.id(), reason }
  })

  listed = json.decode<Explained>(party.parents.get("{party.path(family)}/selection").body).unmet
  expect listed
    == missed + listed.filter(entry => entry.wish is not "cover" | "pin" and entry.photo is none)
}

fn play(actions: [Action]) {
  with_server(() => {
    party = hold_party()
    var model = Model {}, selections = Family.all.map(_ => List<File>())
    for action in actions {
      expect party.send(action) == model.apply(action, selections)
      check_pool(party, model)
      check_cover(party, model)
      for at, family in Family.all {
        got = check_guest(party, model, family)
        check_picks(party, model, family, got)
        if action is :keep(_) or (action is :pick(picks) and picks.family != family) {
          expect got == selections[at]
        }

        selections[at] = got
      }
    }
  })
}

test "the server agrees with a plain record of what was sent" (first: Uploads, then: Actions)
    with scenarios {
  set_time_limit(2m)
  play(first.map(sent => Action.upload(sent)) + then)
}

fn random_files(edit rng: random.Rng, most: Int) -> List<File> {
  List.filled_by(rng.below(most + 1), _ => File.all[rng.below(4)])
}

// How many outcomes `random_action` draws from. A common kind of action has several of them.
const action_draws = 23

fn random_action(edit rng: random.Rng) -> Action {
  (file, seconds, family) = (File.all[rng.below(4)], rng.below(10), Family.all[rng.below(2)])
  choices: List<Pictured> = [:nobody, :one(:kim), :one(:lee), :both]
  pictured = choices[rng.below(4)]
  sent = Upload {
    sender: Family.all.get(rng.below(3)),
    file,
    seconds,
    clock: WrongClock.all.get(rng.below(8)),
    stars: 1 + rng.below(5),
    pictured,
  }

  match rng.below(action_draws) {
    0..=4 => :upload(sent)
    5..=7 => :correct(Correction {
      file,
      seconds: if rng.below(2) == 0 { seconds } else { none },
      pictured: if rng.below(2) == 0 { pictured } else { none },
    })
    8 => :hide(file)
    9 => :show(file)
    10 => :delete(file)
    11 | 12 => :slip(sent, Slip.all[rng.below(4)])
    13..=15 =>
      :pick(Lists { family, pinned: random_files(edit rng, 3), vetoed: random_files(edit rng, 1) })
    16 => :keep(family)
    17 | 18 => :set_cover(file)
    19 => :clear_cover
    20 => :pick(Lists { family, pinned: random_files(edit rng, 3), vetoed: none })
    21 => :pick(Lists { family, pinned: none, vetoed: random_files(edit rng, 1) })
    else => :set_gap(rng.below(4))
  }
}

// Generated parties are short, and seldom correct one photo twice. This one is long enough to
// correct each photo many times. It has 37 actions for each outcome of the draw, so that adding a
// kind of action makes no other rarer.
test "it still agrees through a long party" with scenarios {
  set_time_limit(2m)
  var rng = random.new(1)
  play(List.filled_by(37 * action_draws, _ => random_action(edit rng)))
}
