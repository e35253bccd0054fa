import calls { Edit, Seen }
import random
import test_tabs { css }
import server/scenarios { TestClient, anonymous, checkpoint }
import ./account
import ./helpers {
  Museum, backed, change_amount, confirming, finalizing, id_of, invited, mailed_code, recorded,
  relabel, rename, signed_in, vote,
}
import ./main { play }
import ./people
import ./reset
import ./returns
import ./roles { Role }
import ./weighings

with scenarios, test_tabs

const first_entry = "was made a collections manager by the server's settings"

test "a request's history keeps a vote that was changed, and says what raised its bar" {
  play(() => {
    museum = Museum()
    _ = (backed(museum, 300, votes: 2), backed(museum, 400, votes: 0))
    vote(museum.ann, 2, :oppose, "Too much.")
    change_amount(museum.manager, 2, 250)
    vote(museum.ann, 2, :approve, "That's better.")
    museum.manager.send(finalizing([1]))

    tab = museum.cy.open_tab("/requests/2")
    expect tab.texts(css(".timeline p, .timeline blockquote")) == [
      "Collections manager finalized request 1, so request 2 now needs every curator.",
      "ann voted for request 2.",
      "That's better.",
      "Collections manager changed request 2 to 250 mg for Dr. Reyes (Leiden, Ancient DNA).",
      "ann voted against request 2.",
      "Too much.",
      "Collections manager entered request 2 to sample Dodo (NH Dodo): 400 mg for Dr. Reyes (Leiden, Ancient DNA).",
      "To find its nearest relatives.",
    ]
  })
}

test "each approval's entry has its own votes, and what it left" {
  play(() => {
    museum = Museum()
    (divided, unanimous) = (backed(museum, 300.5, votes: 2), backed(museum, 400, votes: 3))
    museum.manager.send(finalizing([divided, unanimous]))
    expect museum.cy.send(Server.minutes.latest(none)).minutes[..3].map(it => it.deed) == [
      "finalized request 2, with 3 of 3 in favor, leaving 299.5 mg of Dodo (NH Dodo)",
      "finalized request 1, so request 2 now needs every curator",
      "finalized request 1, with 2 of 3 in favor, leaving 699.5 mg of Dodo (NH Dodo)",
    ]
  })
}

test "an entry gives the catalog number that its specimen had then" {
  play(() => {
    Museum { manager, ann, dodo, .. } = Museum()
    relabel(manager, dodo, "Dodo", "AV 1")
    second = recorded(manager, "Dodo", 1_000)
    relabel(manager, second, "Dodo", "AV 2")
    manager.send(Server.weighings.record(dodo, Seen.of(1_000), 1_000, ""))
    manager.send(Server.weighings.record(second, Seen.of(1_000), 990, ""))
    ann.send(confirming(manager.send(Server.returns.enter(second, 1, 10, "Found."))))
    relabel(manager, second, "Dodo", "AV 3")
    expect ann.open_tab("/minutes").texts(css(".timeline p"))[..6].reversed() == [
      "Collections manager recorded a weighing of 1,000 mg for Dodo (AV 1), which should have weighed 1,000 mg.",
      "Collections manager recorded a weighing of 990 mg for Dodo (AV 2), which should have weighed 1,000 mg.",
      "Collections manager recorded a loss of 10 mg, leaving 990 mg of Dodo (AV 2).",
      "Collections manager entered return 1, of 10 mg to Dodo (AV 2), against line 1 of its ledger.",
      "ann confirmed return 1, of 10 mg to Dodo (AV 2), against line 1 of its ledger.",
      "Collections manager edited Dodo (AV 2), which is now Dodo (AV 3, 1,000 mg).",
    ]
  })
}

test "a manager can't quietly get round a curator who hasn't voted" {
  play(() => {
    museum = Museum()
    Museum { manager, cy, .. } = museum
    _ = backed(museum, 900, votes: 2)
    manager.send(Server.people.set_role(id_of(manager, "cy"), :observer))
    manager.send(finalizing([1]))
    manager.send(Server.people.set_role(id_of(manager, "cy"), :curator))
    _ = manager.send(Server.account.rename(Edit.of("Collections manager", "Nobody")))

    tab = cy.open_tab("/minutes")
    expect tab.texts(css(".timeline p"))[..4] == [
      "Collections manager (now Nobody) changed their name to Nobody.",
      "Collections manager (now Nobody) added cy to the committee.",
      "Collections manager (now Nobody) finalized request 1, with 2 of 2 in favor, leaving 100 mg of Dodo (NH Dodo). Open",
      "Collections manager (now Nobody) removed cy from the committee.",
    ]
  })
}

test "inviting a curator again under another name is in the minutes" {
  play(() => {
    manager = signed_in("manager")
    for name in ["Di", "Di", "Eve"] {
      manager.send(Server.people.invite(name, "di@example.com", :curator))
    }

    expect manager.send(Server.minutes.latest(none)).minutes.map(it => it.deed)
      == ["changed Di's name to Eve", "added Di to the committee", first_entry]
  })
}

// Oldest first, each with its author.
fn entries_on_managers(reader: TestClient, after: Text? = none) -> List<Text> {
  entries = reader.send(Server.minutes.latest(none)).minutes
    .reversed()
    .filter(it => it.id > (after else ""))
  entries.filter(it => it.deed.contains("a collections manager")).map(it => "{it.author} {it.deed}")
}

test "the minutes say each time that someone becomes a manager, or stops being one" {
  play(() => {
    manager = signed_in("manager")
    rename(manager, "Mary")
    (_, id) = invited("dee", :manager)
    for is_disabled in [true, false] { manager.send(Server.people.set_disabled(id, is_disabled)) }
    manager.send(Server.people.set_role(id, :observer))
    expect entries_on_managers(manager) == [
      "Collections manager {first_entry}",
      "Mary made dee a collections manager",
      "Mary removed dee as a collections manager",
      "Mary made dee a collections manager",
      "Mary removed dee as a collections manager",
    ]
  })
}

// The names of those whom the People screen shows as managers, and not as disabled.
fn managers(reader: TestClient) -> List<Text> {
  everyone = reader.send(Server.people.list())
  everyone.filter(it => it.role is :manager and not it.is_disabled).map(it => it.name)
}

// Does one of the things that a manager can do to an account, whether or not it will be refused.
fn change_account(manager: TestClient, name: Str, edit rng: random.Rng) {
  role = Role.all[rng.below(3)]
  inviting = Server.people.invite(name, "{name}@example.com", role)
  person = manager.send(Server.people.list()).first_where(it => it.name == name) else {
    since = checkpoint()
    manager.send(inviting)
    if rng.chance(0.2) {
      anonymous().send(Server.reset.set_password(mailed_code(name, since), "a-password"))
    }

    return
  }

  _ = manager.post_call(match rng.below(6) {
    0 => inviting
    1 => Server.people.withdraw(person.id)
    2 | 3 => Server.people.set_role(person.id, role)
    else => Server.people.set_disabled(person.id, rng.chance(0.5))
  })
}

test "whatever is done to accounts, the minutes follow just who is a manager" (seed: u32) {
  set_time_limit(2m)
  play(() => {
    (max, _) = invited("max", :manager)
    var rng = random.new(seed)
    for _ in 0..60 {
      name = ["di", "eve"][rng.below(2)]
      (was_manager, last) =
        (managers(max).has(name), max.send(Server.minutes.latest(none)).minutes.first()?.id)
      change_account(max, name, edit rng)
      expected: List<Text> = match (was_manager, managers(max).has(name)) {
        (false, true) => ["max made {name} a collections manager"]
        (true, false) => ["max removed {name} as a collections manager"]
        else => []
      }

      expect entries_on_managers(max, after: last) == expected
    }
  })
}

test "a curator who borrows a colleague's name can't leave words in their mouth" {
  play(() => {
    museum = Museum()
    number = backed(museum, 100, votes: 0)
    rename(museum.ann, "Anne")
    rename(museum.bo, "ann")
    vote(museum.bo, number, :oppose, "The researcher is a fraud.")
    rename(museum.bo, "bo")
    rename(museum.ann, "ann")
    expect museum.cy.open_tab("/requests/1").texts(css(".timeline p"))[0]
      == "ann (now bo) voted against request 1."
  })
}

test "however names are swapped, each entry leads to the one that its author has now" (seed: u32) {
  play(() => {
    museum = Museum()
    (number, curators) = (backed(museum, 100, votes: 0), [museum.ann, museum.bo, museum.cy])
    var names: List<Text> = ["ann", "bo", "cy"]
    var rng = random.new(seed), signed = List<(Int, Text)>()
    for _ in 0..20 {
      (renamed, voter) = (rng.below(3), rng.below(3))
      wanted: Text = ["ann", "bo", "cy", "di", "eve"][rng.below(5)]
      if names.has(wanted) and names[renamed] != wanted {
        expect rename(curators[renamed], wanted) fails e and e.kind is :invalid
      } else {
        rename(curators[renamed], wanted)
        names[renamed] = wanted
      }

      vote(curators[voter], number, :approve)
      signed.push((voter, names[voter]))
    }

    expected = signed.reversed().map(((voter, earlier)) => {
      now = names[voter]
      if now == earlier { "{now} voted for" } else { "{earlier} (now {now}) voted for" }
    })

    tab = museum.manager.open_tab("/")
    for path in ["/minutes", "/requests/1"] {
      tab.visit(path)
      lines = tab.texts(css(".timeline p")).filter(it => it.contains("voted for"))
      expect lines.map(it => Text(it.cut_text(" request").0)) == expected
    }
  })
}

test "the second page of the minutes starts where the first ends" {
  play(() => {
    manager = signed_in("manager")
    for number in 1..=51 { _ = recorded(manager, "Egg {number}", 5) }
    tab = manager.open_tab("/minutes")
    expect tab.count(css(".timeline li")) == 50
    tab.click("Older entries")
    expect tab.texts(css(".timeline p")) == [
      "Collections manager recorded Egg 1 (NH Egg 1, 5 mg).",
      "Collections manager {first_entry}.",
    ]
  })
}

test "a curator who keeps voting can't swamp a request's screen, and no entry is lost" {
  play(() => {
    museum = Museum()
    number = backed(museum, 100, votes: 0)
    for round in 1..=60 { vote(museum.cy, number, :oppose, "No. {round}") }
    tab = museum.manager.open_tab("/requests/{number}")
    quotes = css(".timeline blockquote")
    expect tab.count(quotes) == 50

    newest = tab.texts(quotes)
    tab.click("Older entries")
    expect newest + tab.texts(quotes)
      == List.filled_by(60, i => "No. {60 - i}") + ["To find its nearest relatives."]
    expect not tab.is_visible("Older entries")
    tab.click("Newest entries")
    expect tab.texts(quotes) == newest
  })
}

// These are all the writes that someone who isn't a manager can make to the app's tables.
fn make_noise(museum: Museum, number: Int) {
  for round in 0..30 {
    vote(museum.cy, number, :oppose, "No. ".repeat(500))
    rename(museum.cy, "{round % 2}".repeat(100))
    vote(museum.cy, number, :abstain, "Hm. ".repeat(500))
  }
}

fn bytes_to_open(reader: TestClient, paths: [Text]) -> List<Int> {
  var sizes = List<Int>()
  for path in paths {
    tab = reader.open_tab("/account")
    earlier = tab.received_text().size
    tab.visit(path)
    sizes.push(tab.received_text().size - earlier)
    tab.close()
  }

  sizes
}

test "no screen keeps growing with what someone who isn't a manager does" {
  set_time_limit(2m)
  play(() => {
    museum = Museum()
    (number, specimen) = (backed(museum, 100, votes: 2), "/specimens/{museum.dodo}")
    paths: List<Text> = [
      "/", "/requests/{number}", "/new-request", "/specimens", specimen, "{specimen}/finalize",
      "/decisions", "/minutes", "/people",
    ]

    make_noise(museum, number)
    earlier = bytes_to_open(museum.manager, paths)
    make_noise(museum, number)
    for i, size in bytes_to_open(museum.manager, paths) {
      expect size - earlier[i] < 2_000  // less than one more reason
    }
  })
}
