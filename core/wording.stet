// Writes a Violation for a person to read.

part of violation

// A list of calls or tokens is cut to this many lines. The Violation itself has them all.
const max_lines = 20

pub Violation is Shown {
  fn text(self) -> Text {
    var lines: List<Text> = [
      "{@kind.name} at {site_text(@at)}, step {@step}, stack {@stack}: {meaning(@kind)}",
      "  expected: {expected_text(@expected)}",
      "  actual:   {actual_text(@actual)}",
    ]

    if @cause is some(cause) { lines.push("  cause:    {cause_text(cause)}") }
    lines.push("  calls in progress, innermost first:{shortened(@calls, call_text)}")
    lines.push("  history, oldest first:{indented(@history.map(event_text))}")
    lines.join("\n")
  }
}

// Only tracing knows how a dead token ended, so these list every way that it could have.
table meaning(kind: Kind) -> Str {
  :return_mismatch     => "the two copies of the return address differ"
  :return_without_call => "this stack has no call to return from"
  :bad_landing         => "the target isn't a landing with the right label"
  :expired_mark        => "the mark or an earlier mark was used or dropped, its frame or its stack ended, or a restart ended it"
  :foreign_mark        => "the mark is on a suspended stack"
  :spent_token         => "the token was used to resume or discard its stack, or a restart ended it"
  :not_a_token         => "the word was never given out as a token of this kind"
  :bad_address         => "the address is outside memory"
  :end_of_code         => "the program ran past its last instruction"
  :protected_full      => "the instruction would pass the machine's protected_limit"
}

fn expected_text(expected: Expected) -> Text {
  match expected {
    :code(site) => site_text(site)
    :no_return => "no return"
    :landing(label) => "a landing labeled \"{label}\""
    :marks(marks) => "one of this stack's marks:{shortened(marks, waiting_text)}"
    :suspended_stacks(stacks) => "one of the suspended stacks:{shortened(stacks, waiting_text)}"
    :memory(size) => "an address in a memory of {size.with_noun("word")}"
    :instruction => "an instruction"
    :at_most(limit) => "no more than the limit of {limit.with_commas()}"
  }
}

fn actual_text(actual: Actual) -> Text {
  match actual {
    :code(site) => site_text(site)
    :landing(site, label) => "{site_text(site)}, a landing labeled \"{label}\""
    :token(token, some(site)) => "{token_text(token)}, which led to {site_text(site)}"
    :token(token, none) => {
      "{token_text(token)}, which isn't in the history (a restart empties the history)"
    }
    :never_a_token(word) => "{word_text(word)}, which was never a token"
    :outside_memory(address) => "memory address {address}, which doesn't exist"
    :too_many(:frames) => "too many frames on this stack"
    :too_many(:marks) => "too many marks on this stack"
    :too_many(:suspended_stacks) => "too many suspended stacks"
  }
}

fn cause_text(cause: Cause) -> Text {
  match cause {
    :overwritten(bad_return) => "overwritten: {bad_return_text(bad_return)}"
    :sp_moved(bad_return) => "sp moved: {bad_return_text(bad_return)}"
    :token(bad_token) => bad_token_text(bad_token)
    :restarted(made) => "restarted: the token ended when the machine was restarted{made_text(made)}"
    :forgotten => "forgotten: the token died too long ago, so try a larger max_dead_tokens"
  }
}

fn bad_return_text(bad_return: BadReturn) -> Text {
  addresses = "sp is {bad_return.sp}, and the return address was saved at {bad_return.saved_at}"
  addresses + indented(match bad_return.writer {
    some(:instruction(culprit)) => culprit_lines("the word at sp was written", culprit)
    some(:host) => ["the word at sp was written by the host"]
    some(:never_written) => ["the word at sp was never written"]
    none => ["sp is outside memory, so there's no writer"]
  })
}

fn bad_token_text(bad_token: BadToken) -> Text {
  made = made_text(bad_token.made)
  ended = bad_token.ended else return "the token hasn't ended{made}"
  "{reason_text(ended.reason)}{made}{indented(culprit_lines("it was ended", ended.by))}"
}

fn made_text(made: Culprit) -> Text { indented(culprit_lines("it was made", made)) }

table reason_text(reason: Reason) -> Str {
  :used           => "used: the mark was already unwound to"
  :dropped        => "dropped: the mark was dropped"
  :earlier_mark   => "earlier mark: one that was made before this mark was used or dropped"
  :frame_returned => "frame returned: the mark ended with its frame"
  :stack_ended    => "stack ended: the mark ended with its stack"
  :resumed        => "resumed: the token was spent to resume its stack"
  :discarded      => "discarded: the token was spent to discard its stack"
}

fn culprit_lines(what_it_did: Str, culprit: Culprit) -> List<Text> {
  who = "the {culprit.kind.name} at {site_text(culprit.at)}"
  run = if culprit.before_restart { ", before the latest restart" } else { "" }
  when = "step {culprit.step}, stack {culprit.stack}{run}"
  inside = if culprit.depth == 0 { "no calls" } else { "{culprit.depth.with_noun("call")}:" }
  var lines: List<Text> = ["{what_it_did} by {who}, {when}, inside {inside}"]
  for call in culprit.calls { lines.push("  {call_text(call)}") }
  if culprit.depth > culprit.calls.size {
    lines.push("  and {(culprit.depth - culprit.calls.size).with_commas()} more")
  }

  lines
}

fn site_text(site: Site) -> Text { "{site.name} ({site.address})" }

fn word_text(word: Word) -> Text { "0x{u64.wrap(word).hex(1)}" }

fn token_text(token: Word) -> Text { "token {word_text(token)}" }

fn call_text(call: Call) -> Text { "{site_text(call.to)}, called from {site_text(call.from)}" }

fn waiting_text(waiting: Waiting) -> Text {
  "{token_text(waiting.token)}, which leads to {site_text(waiting.target)}"
}

fn event_text(event: Event) -> Text {
  token = event.token.map(word => ", {token_text(word)}") else ""
  route = "{event.from.name} -> {event.to.name}"
  "step {event.step}, stack {event.stack}: {event.action.name} {route}{token}"
}

fn shortened<T>(items: [T], text_of: fn(T) -> Text) -> Text {
  var lines = items.first_items(max_lines).map(item => text_of(item))
  if items.size > max_lines {
    lines.push("and {(items.size - max_lines).with_commas()} more")
  }

  indented(lines)
}

// Returns the lines as they go after a heading.
fn indented(lines: [Text]) -> Text {
  if lines.is_empty() { " none" } else { lines.map(line => "\n    {line}").join("") }
}
