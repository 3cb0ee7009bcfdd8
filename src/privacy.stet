// Proves that replies, and refusals too, don't depend on what's hidden from their callers. Nothing
// calls this code.
import error
import server/http { Response, SignedIn }
import ./letters { Asked }
import ./state { Letter, State }

type Outcome = replied(Response) | refused(error.Error)

fn told_to_archive(state: State, caller: SignedIn<Text>, asked: Asked) -> Outcome {
  :replied(letters.reply(state, caller, asked) catch refusal { return :refused(refusal) })
}

// An archive is told the same whatever the office's items, wording, restrictions and drafts are.
pub fn archives_learn_only_from_letters(
  state: State,
  edit other: State,
  caller: SignedIn<Text>,
  asked: Asked,
) -> ProofOnly<Bool> fails nothing {
  claim result

  other.grants = copy state.grants
  other.letters = copy state.letters
  (first, second) = (told_to_archive(state, caller, asked), told_to_archive(other, caller, asked))
  proof_only(identical(first, second))
}

// Sending or withdrawing another archive's list makes no difference to a request for any one list.
pub fn archives_cannot_read_each_others(
  edit state: State,
  caller: SignedIn<Text>,
  asked: Asked,
  other_archive: Text,
  id: Text,
  letter: Letter?,
) -> ProofOnly<Bool> fails nothing {
  claim result

  is_own = state.grants.get(caller.id) is some(:archive(own)) and own == other_archive
  if is_own or asked is :list(_) { return proof_only(true) }

  before = told_to_archive(state, caller, asked)
  if letter is some(sent) {
    state.letters.put((other_archive, id), sent)
  } else {
    state.letters.remove((other_archive, id))
  }

  after = told_to_archive(state, caller, asked)
  proof_only(identical(before, after))
}
