// Messages to start from. The first is made up, and has pins, padding, groups and variants. The
// rest are real ones: eCPRI has an `until`, and TCP has a sum.
import ./figure/format { Format }

pub data Example { name: Text, text: Text, format: Format = Format {} }

const cell_control = """
  title Cell Control Message

  Version: 3 @ 0
  Urgent: 1             # Skips the queue
  Ack wanted: 1
  pad 3
  Type: 8 @ 8
  Length: 2 bytes @ 16  # Header included
  Transaction: 12
  Cell identity: 36     # NCI

  when Type = 1: Setup
    ARFCN: 22
    SCS: 3              # Subcarrier spacing
    align 8
    repeat Antenna * 2
      Gain: 10          # In steps of 0.1 dB
      Tilt: 6
    Name length: 8
    Cell name: Name length bytes
    align 32

  when Type = 2: Neighbors
    Count: 4
    align 16
    repeat Neighbor * Count
      PCI: 10
      Offset: 6
      ARFCN: 22
      align 16

  when Type = 3: Release
    Cause: 6
    Drain time: 10      # In frames
    pad to 128

  CRC: 24

  """

const ecpri = """
  title eCPRI Message

  Revision: 4
  pad 3
  C: 1                  # Another message follows
  Message type: 8 @ 1 byte
  Payload size: 2 bytes @ 2 bytes

  when Message type = 0: IQ data
    PC_ID: 2 bytes
    SEQ_ID: 2 bytes
    IQ samples: until Payload size bytes after Payload size

  when Message type = 2: Real-time control
    RTC_ID: 2 bytes
    SEQ_ID: 2 bytes
    Control data: until Payload size bytes after Payload size

  when Message type = 6: Remote reset
    Reset ID: 2 bytes
    Reset code op: 1 byte
    Vendor payload: until Payload size bytes after Payload size

  """

const mac_pdu = """
  title NR MAC subPDU

  R: 1
  F: 1                  # Chooses the size of L
  LCID: 6

  when F = 0: Short
    L: 8
    MAC SDU: L bytes

  when F = 1: Long
    L: 16
    MAC SDU: L bytes

  """

const tcp = """
  title TCP Header

  Source port: 16
  Destination port: 16
  Sequence number: 32
  Acknowledgment number: 32
  Data offset: 4 @ 12 bytes  # In 32-bit words
  pad 4
  CWR: 1
  ECE: 1
  URG: 1
  ACK: 1
  PSH: 1
  RST: 1
  SYN: 1
  FIN: 1
  Window: 16
  Checksum: 16 @ 16 bytes
  Urgent pointer: 16
  Options: (Data offset - 5) * 32  # With their padding
  Data: any bytes

  """

pub const all: List<Example> = [
  Example { name: "Cell control message", text: cell_control },
  Example { name: "eCPRI message", text: ecpri },
  Example {
    name: "NR MAC subPDU",
    text: mac_pdu,
    format: Format { row_bits: 8, numbering: :lsb_first },
  },
  Example { name: "TCP header", text: tcp },
]
