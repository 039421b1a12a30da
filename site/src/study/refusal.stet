// Why Check won't mark some ink. That isn't a try.
pub table Refusal | message: Str {
  too_few_gaps    | "Write every character, with a clear gap between them."
  too_small       | "That’s too small to mark. Write it larger."
}
