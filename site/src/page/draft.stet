// The text and its format, which are saved in the browser as they change.
import json { Json }
import storage
import unicode
import ../examples
import ../figure/format { Format }
import ../language/analysis

data Draft { text: Text, format: Format }
Draft is Json

live saved = storage.slot("draft", Draft { text: examples.all[0].text, format: Format {} })

pub live text = @saved.value.text
pub live format = @saved.value.format
pub live analyzed = analysis.analyze(@text)

pub fn set_text(new_text: Str) { @saved.change(it => it.text = new_text) }

pub fn set_format(new_format: Format) { @saved.change(it => it.format = new_format) }

pub type Stem = Text where it.size > 0

// A name for a file, such as "cell-control-setup", from the title and any more words.
pub fn file_stem(more: Str) -> Stem {
  has_words = @analyzed.title.chars.any(c => unicode.is_word_char(c))
  title: Str = if has_words { @analyzed.title } else { "message" }
  words = unicode.split_where("{title} {more}", c => not unicode.is_word_char(c))
  unicode.lower(words.filter(word => word != "").join("-"))
}
