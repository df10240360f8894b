// What one client has set up, and how its requests are answered. Nothing here waits.
import cursor { ByteOrder }
import ./library { Library }
import ./choice { Choice }
import ./font { Font }
import ./images { Images }
import ./reply { Topic, has_extents, has_font_info, is_head_for }
import ./request { Refusal, Request, Resolution }
import ./selection { codes_named, is_allowed }
import ./wire { Envelope, is_reply }

const max_ids = 16_384  // How many things of one kind a client may have open.

const default_resolution: Resolution = Resolution { x: 75, y: 75, point_size: 120 }

pub type Session {
  pub readonly order: ByteOrder,
  pub readonly sequence: u16 = 0,
  event_mask: u32 = 0,
  pub readonly choice: Choice = Choice(),
  pub readonly fonts: Map<u32, Frozen<Font>> = Map(),  // Each is as it was when it was opened.

  // These two are only kept to be checked or reported, since no font is restricted or scaled.
  contexts: Set<u32> = Set(),
  resolutions: List<Resolution> = [default_resolution],
}
  // Nothing changes the byte order or an open font, and only a request can close one.
  claim every method { @order == old @order }
  claim every method except [answer] { @keeps_fonts_of(old self, closed: none) }
  claim every method except [answer] { identical(@choice, old @choice) }
  claim every method except [count_request] { @sequence == old @sequence }

// Whether each font that was open `before`, other than `closed`, is still open and just as it was.
pub spec fn Session.keeps_fonts_of(self, before: Session, closed: u32?) -> Bool {
  every id, font in before.fonts {
    closed == id or (@fonts.get(id) is some(now) and identical(now, font))
  }
}

pub fn Session.new(order: ByteOrder) -> Session {
  claim result.order == order and result.sequence == 0 and result.fonts.is_empty()

  Session { order }
}

// Every request is numbered, even one that's refused. The protocol sends only the low 16 bits.
pub fn Session.count_request(edit self) {
  claim @sequence == (old @sequence + 1) % 0x1_0000

  @sequence = @sequence +% 1
}

pub fn Session.envelope(self) -> Envelope { Envelope { order: @order, sequence: @sequence } }

pub fn Session.wants_events(self, topic: Topic) -> Bool { (@event_mask & topic.mask) != 0 }

// An answer that could be large is laid out piece by piece as it's sent.
pub type Answer =
  | silence
  | packet(List<u8>)
  | listing(List<Frozen<Font>>)
  | bitmaps(head: List<u8>, Images)

pub spec fn Answer.is_for(self, to: Envelope) -> Bool {
  match self {
    :silence | :listing(_) => true
    :packet(bytes) => is_reply(bytes, to)
    :bitmaps(head, wanted) => is_head_for(head, to, wanted)
  }
}

pub fn Session.answer(edit self, asked: Request, shelved: Library) -> Answer {
  // A refused request changes nothing.
  claim if fails { identical(self, old self) }

  // An id keeps its font until it's closed, whatever is on offer by then.
  claim @keeps_fonts_of(old self, closed: if asked is :close_font(id) { id } else { none })
  claim if succeeds and asked is :close_font(id) { not @fonts.has(id) }

  // It gets that font by opening the one that its name leads to, and in no other way.
  claim every id, _ in @fonts {
    (old @fonts).has(id) or (asked is :open_font(opened, _) and opened == id)
  }

  claim if asked is :open_font(id, name) {
    spec is_free = 1 <= id < 1 << 29 and not (old @fonts).has(id) and old @fonts.size < 16_384
    match (old @choice).font_named(name, shelved) {
      some(font) if is_free =>
        succeeds and @fonts.get(id) is some(opened) and identical(opened, font)
      else => fails
    }
  }

  // Only this client's own SetCatalogues changes its choice, and listings follow that choice.
  claim match asked {
    :set_catalogues(names) => match Choice.of(names, shelved) {
      some(wanted) => succeeds and identical(@choice, wanted)
      none => fails
    }
    else => identical(@choice, old @choice)
  }

  claim if asked is :list_fonts(search) | :list_fonts_with_info(search) {
    found = @choice.offer_in(shelved).find(search.pattern, search.max_names)
    succeeds and match result {
      :listing(fonts) => identical(fonts, found)
      :packet(bytes) => bytes == reply.names(@envelope(), found.map(each => each.description.name))
      else => false
    }
  }

  // A request gets a reply just if the protocol gives it one, with its number.
  claim if succeeds {
    result.is_for(@envelope()) and (result is :silence) != asked.has_reply()
  }

  // A query is answered from the font that's open, for just the codes that it names.
  claim if asked is :query_info(id) {
    match @fonts.get(id) {
      some(font) =>
        succeeds and result is :packet(bytes) and has_font_info(bytes, 8, @order, font.value)
      none => fails
    }
  }

  claim if asked is :query_extents(id, chosen) {
    match @fonts.get(id) {
      some(font) if is_allowed(chosen, font.codes) => succeeds
        and result is :packet(bytes)
        and has_extents(bytes, @order, font.value, codes_named(chosen, font.codes))
      else => fails
    }
  }

  claim if asked is :query_bitmaps(id, format, chosen) {
    match @fonts.get(id) {
      some(font) if is_allowed(chosen, font.codes) => {
        expected = Images { font, format, codes: codes_named(chosen, font.codes) }
        if expected.total_size() >= 1 << 32 {
          fails
        } else {
          succeeds and result is :bitmaps(_, wanted) and identical(wanted, expected)
        }
      }
      else => fails
    }
  }

  to = @envelope()
  match asked {
    :no_op => :silence
    :list_extensions => :packet(reply.no_extensions(to))
    :query_extension => :packet(reply.extension_absent(to))
    :list_catalogues(search) =>
      :packet(reply.names(to, shelved.find(search.pattern, search.max_names)))
    :set_catalogues(names) => {
      @choice = Choice.of(names, shelved) else fail Refusal.no_such_name
      :silence
    }
    :get_catalogues => :packet(reply.catalogues_in_use(to, @choice.names))
    :set_event_mask(extension, mask) => {
      if extension != 0 { fail Refusal.unknown_request }
      if (mask & ~(Topic.catalogues.mask | Topic.fonts.mask)) != 0 {
        fail Refusal.bad_event_mask(mask)
      }

      @event_mask = mask
      :silence
    }
    :get_event_mask(extension) => {
      if extension != 0 { fail Refusal.unknown_request }
      :packet(reply.event_mask(to, @event_mask))
    }
    :create_context(id) => {
      check_new_id(id, is_taken: @contexts.has(id), count: @contexts.size)
      @contexts.add(id)
      :packet(reply.context_created(to))
    }
    :free_context(id) => {
      if not @contexts.swap_remove(id) { fail Refusal.no_such_context(id) }
      :silence
    }
    :set_context(id) => {
      // 0 goes back to the connection's own credentials.
      if id != 0 and not @contexts.has(id) { fail Refusal.no_such_context(id) }
      :silence
    }
    :set_resolutions(given) => {
      @resolutions = if given.is_empty() { [default_resolution] } else { given }
      :silence
    }
    :get_resolutions => :packet(reply.resolutions(to, @resolutions))
    :list_fonts(search) => {
      found = @choice.offer_in(shelved).find(search.pattern, search.max_names)
      :packet(reply.names(to, found.map(each => each.description.name)))
    }
    :list_fonts_with_info(search) =>
      :listing(@choice.offer_in(shelved).find(search.pattern, search.max_names))
    :open_font(id, name) => {
      @open_font(id, name, shelved)
      :packet(reply.font_opened(to))
    }
    :query_info(id) => :packet(reply.font_info(to, @font(id).value))
    :query_extents(id, chosen) => {
      font = @font(id)
      :packet(reply.extents(to, font.value, selection.codes_of(chosen, font.codes)))
    }
    :query_bitmaps(id, format, chosen) => {
      font = @font(id)
      wanted = Images { font, format, codes: selection.codes_of(chosen, font.codes) }
      :bitmaps(reply.bitmaps_head(to, wanted.sizes()), wanted)
    }
    :close_font(id) => {
      _ = @fonts.swap_remove(id) else fail Refusal.font_not_open(id)
      :silence
    }
  }
}

fn Session.open_font(edit self, id: u32, name: [u8], shelved: Library) {
  check_new_id(id, is_taken: @fonts.has(id), count: @fonts.size)
  @fonts[id] = @choice.font_named(name, shelved) else fail Refusal.no_such_name
}

fn Session.font(self, id: u32) -> Frozen<Font> {
  @fonts.get(id) else fail Refusal.font_not_open(id)
}

// A client chooses its own ids, which have 29 bits and aren't 0.
fn check_new_id(id: u32, is_taken: Bool, count: Size) {
  if is_taken or not (1 <= id < 1 << 29) { fail Refusal.bad_id_choice(id) }
  if count >= max_ids { fail Refusal.too_large }
}
