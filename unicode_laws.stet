// The filters' claims are about names in the forms that they're compared in. These laws say, in
// Unicode's terms, that putting a name in those forms lets nothing slip past.
import unicode
import unicode/forms
import ./letters { fold_text, trimmed, unspaced, user_name }
import ./nearness { edit_distance }
import ./roster { identity, key }

// The letters that a name's key is made from, before any is folded.
spec fn as_written(name: Str) -> [Char] { unicode.nfc(trimmed(name)).char_list() }

// This is Unicode's test of whether two texts match, apart from case and how accents were typed.
pub proof fn case_hides_no_copy(a: Str, b: Str) {
  require unicode.fold_full(unicode.nfd(trimmed(a))) == unicode.fold_full(unicode.nfd(trimmed(b)))
  claim identity(a) == identity(b)
}

pub proof fn a_fragments_case_is_ignored(a: Str, b: Str) {
  require unicode.fold_full(unicode.nfd(a)) == unicode.fold_full(unicode.nfd(b))
  claim fold_text(a) == fold_text(b)
}

pub proof fn joining_accents_changes_no_folding(text: Str) {
  claim fold_text(unicode.nfc(text)) == fold_text(text)

  joined = unicode.nfc(text)
  forms.form_matches_spec(:nfc, text)
  forms.form_is_idempotent(:nfc, text)
  forms.same_form_iff_equivalent(:nfc, joined, text)
  forms.form_matches_spec(:nfd, text)
  forms.form_matches_spec(:nfd, joined)
}

pub proof fn loose_accents_cost_no_edit(a: Str, b: Str) {
  require unicode.nfd(trimmed(a)) == unicode.nfd(trimmed(b))
  claim key(a) == key(b)

  forms.form_matches_spec(:nfd, trimmed(a))
  forms.form_matches_spec(:nfd, trimmed(b))

  // Texts that come apart alike are also joined alike.
  forms.same_form_iff_equivalent(:nfc, trimmed(a), trimmed(b))
  forms.form_matches_spec(:nfc, trimmed(a))
  forms.form_matches_spec(:nfc, trimmed(b))
}

spec fn caseless(name: Str) -> [Char] { as_written(name).map(unicode.fold_char) }

pub proof fn case_costs_no_edit(a: Str, b: Str) {
  claim edit_distance(key(a), key(b)) <= edit_distance(caseless(a), caseless(b))

  merging_brings_nearer(caseless(a), caseless(b), key(a), key(b))
}

spec fn are_alike(a: Char, b: Char) -> Bool {
  a == b
    or (a.is_space() and b.is_space())
    or (a is '\'' | '‘' | '’' and b is '\'' | '‘' | '’')
    or (a is '-' | '\u{2010}' | '\u{2011}' and b is '-' | '\u{2010}' | '\u{2011}')
}

pub proof fn swapping_marks_costs_no_edit(a: Str, b: Str) {
  require as_written(a).size == as_written(b).size
    and every at in 0..as_written(a).size { are_alike(as_written(a)[at], as_written(b)[at]) }

  claim key(a) == key(b)

  // Marks get their stand-ins after case is folded, which leaves each of them as it was.
  prove every at in 0..as_written(a).size {
    letters.fold_letter(as_written(a)[at]) == letters.fold_letter(as_written(b)[at])
  } by {
    marks_have_no_case(as_written(a)[at])
    marks_have_no_case(as_written(b)[at])
  }
}

proof fn marks_have_no_case(mark: Char) {
  claim if mark.is_space() or mark is '\'' | '‘' | '’' | '-' | '\u{2010}' | '\u{2011}' {
    unicode.fold_char(mark) == mark
  }
}

// So names whose keys are far apart are also far apart as they're written.
pub proof fn folding_adds_no_edit(a: Str, b: Str) {
  claim edit_distance(key(a), key(b)) <= edit_distance(as_written(a), as_written(b))

  merging_brings_nearer(as_written(a), as_written(b), key(a), key(b))
}

// Two words come no further apart if every pair of their letters that matched still does.
proof fn merging_brings_nearer(a: [Char], b: [Char], new_a: [Char], new_b: [Char]) {
  require new_a.size == a.size and new_b.size == b.size
  require every i in 0..a.size {
    every j in 0..b.size {
      if a[i] == b[j] { new_a[i] == new_b[j] }
    }
  }

  claim edit_distance(new_a, new_b) <= edit_distance(a, b)
  decreases a.size + b.size

  if a.size > 0 and b.size > 0 {
    (i, j) = (a.size - 1, b.size - 1)
    merging_brings_nearer(a[..i], b[..j], new_a[..i], new_b[..j])
    merging_brings_nearer(a[..i], b, new_a[..i], new_b)
    merging_brings_nearer(a, b[..j], new_a, new_b[..j])
  }
}

// Joining its accents brings no capital back.
pub proof fn a_user_name_has_no_capital(name: Str) {
  claim unicode.lower_simple(user_name(name)) == user_name(name)

  codes = utf8_chars(unspaced(name))
  forms.lower_nfc_matches_spec(codes)
  forms.is_lower_nfc_matches_spec(forms.lower_nfc(codes))
  unicode.utf8_round_trips_chars(forms.lower_nfc(codes))
}
