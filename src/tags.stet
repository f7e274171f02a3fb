// Tells the names that HTML itself defines from any other words in a tag.
import html/scan
import ./traced { Span }

// These include the obsolete ones, which mail still has.
const elements = set_of("""
  a abbr acronym address applet area article aside audio b base basefont bdi bdo bgsound big blink
  blockquote body br button canvas caption center cite code col colgroup data datalist dd del
  details dfn dialog dir div dl dt em embed fieldset figcaption figure font footer form frame
  frameset h1 h2 h3 h4 h5 h6 head header hgroup hr html i iframe img input ins isindex kbd keygen
  label legend li link listing main map mark marquee math menu menuitem meta meter nav nobr noembed
  noframes noscript object ol optgroup option output p param picture plaintext pre progress q rb rp
  rt rtc ruby s samp script search section select slot small source span strike strong style sub
  summary sup svg table tbody td template textarea tfoot th thead time title tr track tt u ul var
  video wbr xmp
  """)

const attributes = set_of("""
  abbr accept accept-charset accesskey action align alink allow allowfullscreen alt archive as async
  autocapitalize autocomplete autocorrect autofocus autoplay axis background bgcolor blocking border
  bordercolor bottommargin cellpadding cellspacing char charoff charset checked cite class classid
  clear code codebase codetype color cols colspan compact content contenteditable controls coords
  crossorigin data datetime declare decoding default defer dir dirname disabled download draggable
  enctype enterkeyhint face fetchpriority for form formaction formenctype formmethod formnovalidate
  formtarget frame frameborder headers height hidden high href hreflang hspace http-equiv id
  imagesizes imagesrcset inert inputmode integrity is ismap itemid itemprop itemref itemscope
  itemtype kind label lang language leftmargin link list loading longdesc loop low marginheight
  marginwidth max maxlength media method min minlength multiple muted name nohref nomodule nonce
  noresize noshade novalidate nowrap open optimum pattern ping placeholder playsinline popover
  popovertarget poster preload profile readonly referrerpolicy rel required rev reversed rightmargin
  role rows rowspan rules sandbox scheme scope scrolling selected shape size sizes slot span
  spellcheck src srcdoc srclang srcset standby start step style summary tabindex target text title
  topmargin translate type usemap valign value valuetype version vlink vspace width wrap xml:lang
  xmlns onblur onchange onclick onerror onfocus onload onmouseout onmouseover onsubmit
  aria-controls aria-describedby aria-expanded aria-hidden aria-label aria-labelledby aria-level
  aria-live aria-roledescription
  """)

// What follows one of these in an attribute's name could be anything.
const families: List<Text> = ["data-", "aria-", "xmlns:"]

const tag_marks = ascii_set("</>")
const name_ends = ascii_set(" \t\n\u{c}/>")
const separators = ascii_set(" \t\n\u{c}/")

fn set_of(names: Str) -> Set<Text> { Set.of(names.words().map(name => "{name}")) }

// Adds the standard names in the start or end tag at `tag`, and the brackets of a standard element.
pub fn add_standard(source: Str, tag: Span, edit found: List<Span>) {
  var at = source.skip(tag.start, tag_marks)
  name_end = at + source[at..tag.end].find_in_or_end(name_ends)
  if elements.has(source[at..name_end].lower_ascii()) {
    found.push(Span { start: tag.start, end: name_end })
    found.push(Span { start: tag.end - 1, end: tag.end })
  }

  at = source.skip(name_end, separators)
  while at < tag.end - 1 {
    (attribute, end) = scan.attribute(source, at)
    size = standard_size(source[at..attribute.name_end].lower_ascii())
    if size > 0 { found.push(Span { start: at, end: at + size }) }
    at = source.skip(end, separators)
  }
}

// Returns how much of an attribute's name is standard.
fn standard_size(name: Str) -> Int {
  if attributes.has(name) { return name.size }
  families.first_where(family => name.starts_with(family))?.size else 0
}
