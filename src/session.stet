// What one client has set up, and how its requests are answered. Nothing here waits.
import cursor { ByteOrder }
import ./catalogue { Catalogue }
import ./reply
import ./request { Refusal, Request }
import ./wire { Envelope }

pub type Session { pub readonly order: ByteOrder, sequence: u16 = 0 }

pub fn Session.new(order: ByteOrder) -> Session { Session { order } }

// Every request is numbered, even one that's refused. The protocol sends only the low 16 bits.
pub fn Session.count_request(edit self) { @sequence = @sequence +% 1 }

pub fn Session.envelope(self) -> Envelope { Envelope { order: @order, sequence: @sequence } }

pub type Answer = silence | packet(List<u8>)

pub fn Session.answer(edit self, asked: Request, offered: Catalogue) -> Answer {
  to = @envelope()
  match asked {
    :no_op => :silence
    :list_extensions => :packet(reply.no_extensions(to))
    :query_extension => :packet(reply.extension_absent(to))
    :list_fonts(search) => {
      found = offered.find(search.pattern, search.max_names)
      :packet(reply.names(to, found.map(each => each.description.name)))
    }
  }
}
