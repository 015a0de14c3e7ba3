// Why a checker has to leave a page for a colleague to confirm.

pub table Bar    | message: Str {
  own_correction | "This is your own correction, so someone else has to confirm it."
  own_doubt      | "Only you have doubted this page, so a colleague has to confirm it."
}
