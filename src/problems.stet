// Why an entry isn't settled. reasons.stet puts each problem into words.
import ./chain { Chain }
import ./notation { BadMarkup }
import ./particles { Choices }
import ./scripts { Glyph }

pub type Problem =
  | not_utf8
  | several_lines
  | arrow_in_label
  | bad_markup(BadMarkup)
  | no_arrow
  | bad_brackets
  | several_arrows
  | not_one_parent
  | too_few_products
  | stray_plus
  | unknown_name(List<Glyph>)
  | ambiguous_name(List<Glyph>, first: List<Choices>, second: List<Choices>)
  | list_of_decays
  | counted_step
  | later_decay_misfits
  | unbalanced(parent: Choices, products: List<Choices>)
  | steps_disagree
  | ambiguous_signs(Chain, Chain)
  | doubtful_mark
