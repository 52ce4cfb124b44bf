// A thread is unchecked if its asker has corrected the record or added a candidate since its newest
// standing reply, so that no bander has answered it as it now is.
import ./history { Event }
import ./thread { Thread }

// What the asker has done since that reply.
pub data Amendments { has_corrected: Bool, has_added: Bool }

pub fn Amendments.is_any(self) -> Bool { @has_corrected or @has_added }

// The asker made entry `i`, and no reply that came after it still stands.
spec fn is_unanswered(post: Thread, events: [Event], i: Int) -> Bool {
  events[i].actor_id == post.asker_id and every later in i..events.size {
    if events[later].what is :replied(position) and post.replies.get(position) is some(reply) {
      reply.withdrawal is not none
    }
  }
}

// If no reply stands, this goes by the whole history. Every candidate then remains, so the thread
// can't be closed as identified or as species only anyway.
pub fn amendments(post: Thread, events: [Event]) -> Amendments {
  claim result.has_corrected == any i in 0..events.size {
    events[i].what is :corrected(_, _) and is_unanswered(post, events, i)
  }

  claim result.has_added == any i in 0..events.size {
    events[i].what is :added(_) and is_unanswered(post, events, i)
  }

  newest = events.find_last_where(event => is_standing_reply(post, event)) else 0
  since = events[newest..]
  Amendments {
    has_corrected: since.any(it => it.actor_id == post.asker_id and it.what is :corrected(_, _)),
    has_added: since.any(it => it.actor_id == post.asker_id and it.what is :added(_)),
  }
}

fn is_standing_reply(post: Thread, event: Event) -> Bool {
  event.what is :replied(position)
    and post.replies.get(position) is some(reply)
    and reply.withdrawal is none
}
