// What the panel says about the kitchen.
import ../rules/accounts { Account }
import ../rules/inspection { Terms, Verdict }
import ../rules/tiles
import ../rules/wash { Dirt }
import ../world/furniture { Furniture }
import ../world/jobs { Job }
import ../world/kitchen { Kitchen }
import ../world/score { Score }

pub data Report {
  job: Job?,
  verdict: Verdict?,
  seconds: Size,
  score: Score,
  furniture: Furniture,
  accounts: List<Account>,
  mop_news: Text,
  cat_news: Text,
}

pub fn Report.new(kitchen: Kitchen, job: Job? = none) -> Report {
  Report {
    job,
    verdict: kitchen.verdict,
    seconds: kitchen.seconds(),
    score: kitchen.score,
    furniture: kitchen.furniture,
    accounts: Dirt.all.map(kind => accounts.of(kitchen.mess, kind)),
    mop_news: mop_news(kitchen),
    cat_news: cat_news(kitchen),
  }
}

fn mop_news(kitchen: Kitchen) -> Text {
  if kitchen.mop.lacks_bucket(kitchen.furniture) { return "The mop can't reach a bucket!" }
  match kitchen.mop.chore {
    :seeking_dirt => "The mop is off to the dirtiest patch."
    :scrubbing => "The mop is scrubbing."
    :seeking_bucket => "The mop is off to the nearest bucket."
    :rinsing(_) | :climbing_out => "The mop is rinsing."
  }
}

fn cat_news(kitchen: Kitchen) -> Text {
  match kitchen.cat.mood {
    :napping => "The cat is asleep."
    :prowling | :teasing => "The cat is after the {kitchen.cat.prey.label.lower_ascii()}!"
    :admiring => "The cat regrets nothing."
  }
}

pub fn reason_for(verdict: Verdict, terms: Terms) -> Text {
  if not verdict.spoiled.is_empty() {
    places =
      verdict.spoiled.map(tile => "row {tile / tiles.across + 1}, column {tile % tiles.across + 1}")
    noun = if places.size == 1 { "A guarded tile" } else { "Guarded tiles" }
    return "{noun} got dirty: {places.join("; ")}."
  }

  count = "{verdict.clean_tiles} of {tiles.count} tiles were clean"
  match verdict.stars {
    0 => "{count}, and she wanted {terms.goals[0]}."
    3 => "{count}, which meets every goal."
    else => "{count}. The next star takes {terms.goals[verdict.stars]}."
  }
}

pub fn as_minutes(seconds: Size) -> Text { "{seconds / 60}:{(seconds % 60).zero_pad(2)}" }

expect as_minutes(125) == "2:05"
