// The media types, extensions and charsets that an attachment may keep. A sender can write anything
// in those places, so whatever isn't listed here is replaced or left out.
import ./reasons { Reason }

pub table Format | extension: Str | media_type: Str {
  unknown        | "bin"          | "application/octet-stream"
  eml            | "eml"          | "message/rfc822"
  txt            | "txt"          | "text/plain"
  log            | "log"          | "text/plain"
  csv            | "csv"          | "text/csv"
  html           | "html"         | "text/html"
  htm            | "htm"          | "text/html"
  md             | "md"           | "text/markdown"
  ics            | "ics"          | "text/calendar"
  vcf            | "vcf"          | "text/vcard"
  xml            | "xml"          | "application/xml"
  json           | "json"         | "application/json"
  pdf            | "pdf"          | "application/pdf"
  rtf            | "rtf"          | "application/rtf"
  doc            | "doc"          | "application/msword"
  xls            | "xls"          | "application/vnd.ms-excel"
  ppt            | "ppt"          | "application/vnd.ms-powerpoint"
  docx           | "docx"         | "application/vnd.openxmlformats-officedocument.wordprocessingml.document"
  xlsx           | "xlsx"         | "application/vnd.openxmlformats-officedocument.spreadsheetml.sheet"
  pptx           | "pptx"         | "application/vnd.openxmlformats-officedocument.presentationml.presentation"
  odt            | "odt"          | "application/vnd.oasis.opendocument.text"
  ods            | "ods"          | "application/vnd.oasis.opendocument.spreadsheet"
  odp            | "odp"          | "application/vnd.oasis.opendocument.presentation"
  zip            | "zip"          | "application/zip"
  gz             | "gz"           | "application/gzip"
  tar            | "tar"          | "application/x-tar"
  rar            | "rar"          | "application/vnd.rar"
  seven_z        | "7z"           | "application/x-7z-compressed"
  jpg            | "jpg"          | "image/jpeg"
  jpeg           | "jpeg"         | "image/jpeg"
  png            | "png"          | "image/png"
  gif            | "gif"          | "image/gif"
  bmp            | "bmp"          | "image/bmp"
  tif            | "tif"          | "image/tiff"
  tiff           | "tiff"         | "image/tiff"
  webp           | "webp"         | "image/webp"
  heic           | "heic"         | "image/heic"
  svg            | "svg"          | "image/svg+xml"
  mp3            | "mp3"          | "audio/mpeg"
  m4a            | "m4a"          | "audio/mp4"
  wav            | "wav"          | "audio/wav"
  ogg            | "ogg"          | "audio/ogg"
  mp4            | "mp4"          | "video/mp4"
  mov            | "mov"          | "video/quicktime"
  webm           | "webm"         | "video/webm"
}

pub fn Format.is_text(self) -> Bool {
  @media_type.starts_with("text/") or self is :xml | :json | :svg
}

pub fn for_media_type(media_type: Str) -> Format {
  Format.all.first_where(format => format.media_type == media_type) else :unknown
}

pub fn for_extension(extension: Str) -> Format? {
  Format.all.first_where(format => format.extension == extension)
}

// Returns what follows the last dot, in lower case, or "" if there's no dot.
pub fn extension_of(name: Str) -> Text { (name.cut_last('.').1 else "").lower_ascii() }

// Returns the extensions that a part's names could give it once it's saved. Windows drops the dots
// and spaces at the end of a name.
pub fn saved_extensions(names: [Text]) -> List<Text> {
  names.map(name => extension_of(name.trim_end_chars(dropped_at_end)))
}

const dropped_at_end = ascii_set(". ")

pub type Charset = Text where is_listed_charset(it)

const charsets = """
  us-ascii utf-8 utf-16 utf-16le utf-16be koi8-r koi8-u macintosh
  iso-8859-1 iso-8859-2 iso-8859-3 iso-8859-4 iso-8859-5 iso-8859-6 iso-8859-7 iso-8859-8
  iso-8859-9 iso-8859-10 iso-8859-13 iso-8859-14 iso-8859-15 iso-8859-16
  windows-874 windows-1250 windows-1251 windows-1252 windows-1253 windows-1254 windows-1255
  windows-1256 windows-1257 windows-1258
  shift_jis euc-jp iso-2022-jp euc-kr gb2312 gbk gb18030 big5
  """

fn is_listed_charset(name: Str) -> Bool { charsets.words().has(name) }

// Returns why a part is withheld, if its format carries mail headers or names its sender.
pub fn refusal(media_type: Str, extensions: [Text]) -> Reason? {
  refusal_by_label(media_type, "")
    else extensions.filter_map(extension => refusal_by_label(media_type, extension)).first()
}

table refusal_by_label(media_type: Str, extension: Str) -> Reason? {
  "application/ms-tnef" or "application/vnd.ms-tnef" | _     => :hidden_headers
  "application/vnd.ms-outlook" or "text/rfc822-headers" | _  => :hidden_headers
  _                       | "msg" or "oft" or "emlx"         => :hidden_headers
  "application/mbox"      | _                                => :mailbox
  _                       | "mbox" or "mbx"                  => :mailbox
  _                       | "pst" or "ost" or "olm"          => :mailbox
  "application/pgp-signature" or "application/pgp-keys" | _  => :signature
  "application/pkcs7-signature" or "application/x-pkcs7-signature" | _ => :signature
  _                       | "p7s"                            => :signature
  "application/pkcs7-mime" or "application/x-pkcs7-mime" | _ => :sealed
  "multipart/encrypted"   | _                                => :sealed
  _                       | "p7m"                            => :sealed
  "application/applefile" | _                                => :file_details
  _                       | _                                => none
}

// Returns why a file is withheld, for the formats that often have no telling type or name.
pub fn refusal_by_contents(contents: [u8]) -> Reason? {
  if contents.starts_with([0x78, 0x9f, 0x3e, 0x22]) { return :hidden_headers }  // winmail.dat

  block = try contents.strip_prefix("-----BEGIN PGP ")
  if block.starts_with("MESSAGE") or block.starts_with("SIGNED") { :sealed } else { :signature }
}
