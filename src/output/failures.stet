// Why a run failed, and what it left at --out.
part of output

pub type NotBuilt =
  | inside_delivery(Text)
  | taken
  | holds_batch(Text)
  | holds_only_copy(Text)
  | not_own_name
  | cannot_swap
  | access_not_kept(Access, why: Text)
  | named_as_draft
  | not_a_draft(Text)
  | other_disk(Text)
  | not_linked(Text, io.Error)
  | delivery_changed
  | interrupted

pub NotBuilt is Shown {
  fn text(self) -> LogLine {
    match self {
      :inside_delivery(folder) => "it would change the delivery {folder}"
      :taken => "it already exists, and isn't this reel"
      :holds_batch(file) => "replacing it would destroy a batch's {file}"
      :holds_only_copy(file) => "replacing it would destroy the only copy of {file}"
      :not_own_name => "a folder can only be replaced under its own name"
      :cannot_swap => "its file system can't swap one folder for another"
      :access_not_kept(access, why) =>
        "the new folder can't have the old one's {access}: {system.unquoted_line(why)}"
      :named_as_draft => "names that end in .reel-partial are kept for drafts"
      :not_a_draft(name) => "{name} is in the way, and removing it could lose files"
      :other_disk(folder) => "hard links can't reach {folder}, which is on another file system"
      :not_linked(file, error) => "couldn't link {file}: {error}"
      :delivery_changed => "a picture changed while it was being linked"
      :interrupted => "the run was interrupted"
    }
  }
}

// What became of the new reel, in the words that a late failure's message has for it.
pub table Outcome | words: Str {
  made            | "was made, but"
  rebuilt         | "was rebuilt, but"
  found           | "was already made, but"
  unknown         | "may or may not be the new reel:"
}

// A failure with the new reel in place, or perhaps so. After any other, `out` is as it was.
pub data LateFailure { outcome: Outcome, problem: Text }

pub fn LateFailure.message(self, out: cli.File) -> Text {
  "{out.text()} {@outcome.words} {@problem}"
}
