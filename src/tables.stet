// A NEXUS file's TAXLABELS and TRANSLATE tables, and which species a label means in them.

import ./decimal
import ./errors { error_at }
import ./words { Word }

pub type Tables {
  // These cover just the current block.
  translation: Map<Text, Text> = Map(),  // Its TRANSLATE table.
  translated_names: Set<Text> = Set(),

  // These cover the file so far.
  has_taxa_block: Bool = false,
  taxon_lists: List<List<Text>> = [],  // Each TAXLABELS command.
  listed_names: Set<Text> = Set(),
}

pub fn Tables.new() -> Tables { Tables {} }

pub fn Tables.begin_block(edit self, is_taxa_block: Bool) {
  if is_taxa_block { @has_taxa_block = true }
  @translation = Map()
  @translated_names = Set()
}

pub fn Tables.add_translation(edit self, take key: Word, take name: Text) {
  if @translation.has(key.text) { fail error_at(key.offset, :repeated_key) }
  @translated_names.add(name)
  @translation[key.text] = name
}

pub fn Tables.add_taxa(edit self, take taxa: List<Text>) {
  @listed_names.extend(taxa)
  @taxon_lists.push(taxa)
}

// A TAXA block counts even if its list was skipped, as a misspelled one would be.
pub fn Tables.is_empty(self) -> Bool { not @has_taxa_block and @translation.is_empty() }

// How a label fits the tables. `name` is that of the entry that it gets. It's ambiguous if it's one
// species' name, and another's key or position.
pub data Fit { name: Text, is_by_key: Bool = false, is_ambiguous: Bool = false }

// A label gets the entry that has it as a TRANSLATE key, or else as a name, or else as a position.
pub fn Tables.fit(self, label: Str) -> Fit? {
  is_a_name = @translated_names.has(label) or @listed_names.has(label)
  if @translation.get(label) is some(name) {
    return Fit { name, is_by_key: true, is_ambiguous: is_a_name and name != label }
  }

  at_position = @taxon_at(label)
  if is_a_name {
    return Fit { name: label, is_ambiguous: at_position is some(name) and name != label }
  }

  Fit { name: try at_position }
}

// With no TRANSLATE table, a number is a position in the list of taxa, if there's just one list.
fn Tables.taxon_at(self, label: Str) -> Str? {
  [taxa] = @taxon_lists else return none
  if not @translation.is_empty() or not decimal.is_whole_number(label) { return none }
  try taxa.get(try label.to_int() - 1)
}

// Replaces each species' label with its name. Both lists have an item for each node. Only species
// are looked up, since a score of 1 or 100 is likely to be in the tables too.
pub fn Tables.name_species(self, edit labels: [Word], is_species: [Bool]) {
  proved require is_species.size == labels.size

  if @is_empty() { return }

  fits = List<Fit?>.filled_by(labels.size, node => {
    if is_species[node] { @fit(labels[node].text) } else { none }
  })

  doubled = find_doubled(labels, fits)
  for node, fit in take fits {
    edit label = labels[node]
    if node == doubled { fail error_at(label.offset, :ambiguous_species) }
    if take fit is some(found) {
      label.text = found.name
    } else if is_species[node] and decimal.is_whole_number(label.text) {
      // A number that no table explains would otherwise pass for a name.
      fail error_at(label.offset, :unknown_number)
    }
  }
}

// Finds the labels that are ambiguous and get the same entry as another, and returns the node of
// the first in the text.
fn find_doubled(labels: [Word], fits: [Fit?]) -> Size? {
  proved require fits.size == labels.size

  if not fits.any(fit => fit is some(found) and found.is_ambiguous) { return none }

  // Several entries can have one name. A key tells them apart, so it gets just its own. Any other
  // label counts as getting each entry that has its name.
  var by_key = Map<Str, Int>(), by_name = Map<Str, Int>()
  for node, fit in fits {
    found = fit else continue
    if found.is_by_key {
      by_key.increment(labels[node].text)
    } else {
      by_name.increment(found.name)
    }
  }

  var doubled = List<(Size, Size)>()
  for node, fit in fits {
    found = fit else continue
    if not found.is_ambiguous { continue }

    times_named = by_name.get(found.name) else 0
    is_shared = if by_key.get(labels[node].text) is some(times_keyed) {
      times_keyed > 1 or times_named > 0
    } else {
      times_named > 1
    }

    if is_shared { doubled.push((labels[node].offset, node)) }
  }

  (_, first) = try doubled.min()
  first
}
