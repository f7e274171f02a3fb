// The whole job, from the bytes of a tip to those of the new message.
import ./boundaries { Token }
import ./mentions
import ./reader
import ./review { Review }
import ./search
import ./writer

pub data Scrubbed { message: List<u8>, review: Review }

pub fn scrub(tip: [u8], token: Token) -> Scrubbed {
  var (message, removed) = reader.read(tip)
  removed.mention_count = mentions.replace_all(edit message, removed, token)
  Scrubbed {
    message: writer.write(message, token, removed.boundaries).bytes,
    review: Review.new(message, removed, search.find_all(message, removed.details)),
  }
}
