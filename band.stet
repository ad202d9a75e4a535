// A band's letters, and an index of where each one appears.

pub module

import ./src/label

// A slug is one raised letter on the band. Slugs are numbered in the order that they pass a hammer.
pub type Slug = u16

// A band needs room for its label, and each of its slugs needs a number.
pub type SlugCount = Int where label.size <= it <= 1 << 16

pub type Band {
  pub readonly id: u8,
  pub readonly slug_count: SlugCount,
  pub readonly letters: List<Char>,
  // The index, with each list in rising order. ASCII has a table, so most letters need no hashing.
  ascii_slugs: List<List<Slug>>,
  other_slugs: Map<Char, List<Slug>>,
}
  claim @letters.size == @slug_count and @ascii_slugs.size == 128
  claim is_indexed(@letters, @ascii_slugs, @other_slugs)

// Says that the index lists the right slugs for every letter.
spec fn is_indexed(letters: [Char], ascii: [List<Slug>], other: Map<Char, List<Slug>>) -> Bool {
  every letter: Char { lists_slugs(entry(ascii, other, letter), letters, letter) }
}

spec fn entry(ascii: [List<Slug>], other: Map<Char, List<Slug>>, letter: Char) -> [Slug] {
  if Int(letter) < 128 and Int(letter) < ascii.size { return ascii[Int(letter)] }
  slugs = other.get(letter) else return []
  slugs
}

// Says that `slugs` has each slug that carries a letter, and no others, in rising order.
pub spec fn lists_slugs(slugs: [Slug], letters: [Char], letter: Char) -> Bool {
  (every slug in slugs { slug < letters.size and letters[slug] == letter })
    and (every slug in 0..letters.size {
      letters[slug] != letter or any each in slugs { each == slug }
    })
    and every i in 0..slugs.size {
      every j in 0..i { slugs[j] < slugs[i] }
    }
}

pub data BadBandLength { slug_count: Int }

BadBandLength is Shown {
  fn text(self) -> Text {
    "a band needs {label.size} to 65536 slugs, and not {@slug_count}"
  }
}

// `id` is the number in the band's label, and `letters` has the letter on each slug, from slug 0.
pub fn Band.new(id: u8, letters: Str) -> Band fails BadBandLength {
  claim succeeds == (label.size <= letters.char_count() <= 65536)
  claim if succeeds { result.id == id and result.letters == letters.char_list() }

  chars = letters.char_list()
  slug_count = SlugCount.of(chars.size) else fail BadBandLength { slug_count: chars.size }

  var ascii_slugs = List.filled(128, List<Slug>()), other_slugs = Map<Char, List<Slug>>()
  for slug, letter in chars {
    invariant ascii_slugs.size == 128 and is_indexed(chars[..slug], ascii_slugs, other_slugs)

    if Int(letter) < 128 {
      ascii_slugs[Int(letter)].push(Slug(slug))
    } else {
      other_slugs.get_or_insert(letter, []).push(Slug(slug))
    }
  }

  Band { id, slug_count, letters: chars, ascii_slugs, other_slugs }
}

// Returns the slugs that carry a letter, in rising order.
pub fn Band.slugs_with(self, letter: Char) -> [Slug] {
  claim lists_slugs(result, @letters, letter)

  if Int(letter) < 128 { return @ascii_slugs[Int(letter)] }
  slugs = @other_slugs.get(letter) else return []
  slugs
}

pub fn Band.has(self, letter: Char) -> Bool {
  claim result == @letters.has(letter)

  not @slugs_with(letter).is_empty()
}

// The letter on a slug, whose number keeps counting into the band's later revolutions.
pub spec fn Band.letter_on(self, slug: Int) -> Char { @letters[slug.floor_mod(@slug_count)] }

// Returns the first slug from `from` on that carries a letter. Both numbers keep counting past the
// end of the band, into its later revolutions.
pub fn Band.next_slug_with(self, letter: Char, from: Size) -> Int? {
  claim (result is not none) == @letters.has(letter)
  claim if result is some(slug) {
    from <= slug < from + @slug_count and @letter_on(slug) == letter
  }

  claim if result is some(slug) {
    every passed in from..slug { @letter_on(passed) != letter }
  }

  slugs = @slugs_with(letter)
  first = try slugs.first()
  offset = from % @slug_count
  next = slugs.partition_point(slug => slug < offset)
  from - offset + if next < slugs.size { Int(slugs[next]) } else { @slug_count + first }
}
