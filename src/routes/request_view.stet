// How a request is shown. Everyone may see who holds it, but not who declined it or why.
import json { Json }
import /src/requests { Mention, Request }
import /src/state { State }

pub type StatusName = unplaced | held | answered | withdrawn | lapsed
pub type Party = holder | asker

pub data MentionView {
  team: Text,
  status: StatusName,
  holder: Text? = none,
  since: Moment? = none,
  due: Moment? = none,
  accepted: Bool? = none,
  waiting_for: Party? = none,
  question: Text? = none,  // the id of its post
  lapses: Moment? = none,
  answered_by: Text? = none,
  answer: Text? = none,  // the id of its post
}

pub MentionView is Json

pub data RequestView is Json {
  id: Text,
  thread: Text,
  title: Text,
  asker: Text?,
  mentions: List<MentionView>,
}

pub fn RequestView.new(state: State, id: Str, request: Request) -> RequestView {
  RequestView {
    id,
    thread: request.thread,
    title: state.thread_of(request).title,
    asker: state.name_of(request.asker),
    mentions: request.mentions.map(mention => mention_view(state, mention)),
  }
}

fn mention_view(state: State, mention: Mention) -> MentionView {
  claim (result.status is :unplaced) == (mention.status is :unplaced)
  claim if mention.status is :held(hold) {
    result.status is :held and result.holder == state.member(hold.person).name
  } else {
    result.holder is none
  }

  team = mention.team
  match mention.status {
    :unplaced => MentionView { team, status: :unplaced }
    :held(hold) => MentionView {
      team,
      status: :held,
      holder: state.member(hold.person).name,
      since: hold.since,
      due: if mention.waits_for_asker() { none } else { hold.due },
      accepted: hold.is_accepted,
      waiting_for: if mention.waits_for_asker() { Party.asker } else { Party.holder },
      question: hold.question,
      lapses: if mention.waits_for_asker() { hold.due } else { none },
    }
    :answered(given) => MentionView {
      team,
      status: :answered,
      answered_by: state.name_of(given.person),
      answer: given.post,
    }
    :withdrawn => MentionView { team, status: :withdrawn }
    :lapsed(_) => MentionView { team, status: :lapsed }
  }
}
