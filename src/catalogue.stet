// The fonts of one folder at one moment, and which of them a client gets from several.
import ./font { Name }
import ./kept_names { Cover, KeptNames }
import ./offer { Entry, Offer }
import ./short_name

pub data Catalogue { name: Name, fonts: Frozen<Offer>, kept: KeptNames = KeptNames {} }

pub fn Catalogue.empty(take name: Name) -> Catalogue {
  Catalogue { name, fonts: Frozen.of(Offer.of(Map())) }
}

// A name belongs to the first of `chosen` that owns it, even if that has no font to give for it.
// And a file that can't be used hides its namesakes in later catalogues, which may be older rounds.
pub fn merge(chosen: [Frozen<Catalogue>]) -> Frozen<Offer> {
  // Each font is from a catalogue that no earlier one stands in the way of, and none is left out.
  claim every entry in result.entries { is_offered(entry, chosen) }
  claim every at, each in chosen {
    every entry in each.fonts.entries {
      is_hidden(entry, chosen[..at]) or any found in result.entries { found.key == entry.key }
    }
  }

  if chosen is [only] { return only.fonts }

  var fonts = Map<Text, Frozen<Entry>>(), cover = Cover {}
  for done, each in chosen {
    invariant every key: Text {
      cover.owned_keys.has(key)
        == any earlier in chosen[..done] { earlier.kept.cover.owned_keys.has(key) }
    }

    invariant every name: Text {
      cover.unusable_files.has(name)
        == any earlier in chosen[..done] { earlier.kept.cover.unusable_files.has(name) }
    }

    invariant every key, entry in fonts { entry.key == key and is_offered(entry, chosen) }
    invariant every at in 0..done {
      every entry in chosen[at].fonts.entries {
        is_hidden(entry, chosen[..at]) or fonts.has(entry.key)
      }
    }

    for entry in each.fonts.entries {
      if not cover.hides(entry.value) { fonts[entry.key] = entry }
    }

    cover.add_all(each.kept.cover)
  }

  Frozen.of(Offer.of(fonts))
}

// A short name belongs to the first of `chosen` that owns it, even if that has no font to give for
// it. It's only another way to a font that `merge` offers, so it can't bring up an older round.
pub fn find_by_short_name(chosen: [Frozen<Catalogue>], key: Str) -> Frozen<Entry>? {
  // The font is from a file with that short name, which no earlier catalogue's font stands before.
  claim if result is some(entry) {
    entry.file_name.lower_ascii() == key + ".bdf" and is_offered(entry, chosen)
  }

  // It doesn't stand in for a font with that FONT name, whose file has just gone.
  spec is_awaited = any each in chosen { each.kept.awaited_keys.has(key) }
  claim if is_awaited { result is none }

  // Otherwise the first catalogue that has it decides, and refuses it only for these reasons.
  claim result is none or any each in chosen { each.kept.short_names.owned.has(key) }
  claim every at, each in chosen {
    if not is_awaited and is_first_with(key, chosen, at) {
      match result {
        some(entry) => not each.kept.short_names.shared.has(key)
          and any own in each.fonts.entries { identical(own, entry) }
        none => each.kept.short_names.shared.has(key)
          or (every own in each.fonts.entries { short_name.key_of(own.file_name) != key })
          or any own in each.fonts.entries {
            short_name.key_of(own.file_name) == key and is_hidden(own, chosen[..at])
          }
      }
    }
  }

  if chosen.any(each => each.kept.awaited_keys.has(key)) { return none }

  at = try chosen.find_where(each => each.kept.short_names.owned.has(key))
  if chosen[at].kept.short_names.shared.has(key) { return none }

  entry = try chosen[at].fonts.entries.first_where(own => short_name.key_of(own.file_name) == key)
  if chosen[..at].any(earlier => earlier.kept.cover.hides(entry.value)) { none } else { entry }
}

spec fn is_first_with(key: Str, chosen: [Frozen<Catalogue>], at: Int) -> Bool {
  0 <= at < chosen.size
    and chosen[at].kept.short_names.owned.has(key)
    and every earlier in chosen[..at] { not earlier.kept.short_names.owned.has(key) }
}

spec fn is_hidden(entry: Frozen<Entry>, earlier: [Frozen<Catalogue>]) -> Bool {
  any each in earlier {
    each.kept.cover.owned_keys.has(entry.key) or each.kept.cover.unusable_files.has(entry.file_name)
  }
}

pub spec fn is_offered(entry: Frozen<Entry>, chosen: [Frozen<Catalogue>]) -> Bool {
  any at, each in chosen {
    not is_hidden(entry, chosen[..at]) and any own in each.fonts.entries { identical(own, entry) }
  }
}
