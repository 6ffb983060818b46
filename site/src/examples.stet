// Scripts to start from. The page opens with the first.
import ./parser
import ./script { Script }

const busy_morning = """
  # The stored settings, with the values that they start with.
  key_slot = 1
  key_check = 4021
  currency = 826
  floor_limit = 50
  tap_limit = 100

  # A key's slot and its check value are useless apart.
  update Rotate the PIN key
    key_slot = 2
    key_check = 7733

  # Limits in pounds mustn't be read as limits in yen.
  update Switch to yen
    currency = 392
    floor_limit = 9000
    tap_limit = 15000

  update Lower the limits
    floor_limit = 0
    tap_limit = 10000
  """

const end_of_day = """
  batch_number = 41
  sale_count = 17
  batch_total = 52380
  last_settled = 40

  update Record a sale
    sale_count = 18
    batch_total = 53630

  # Half of this would settle a batch twice, or never.
  update Settle the batch
    last_settled = 41
    batch_number = 42
    sale_count = 0
    batch_total = 0
  """

const firmware_swap = """
  boot_bank = 0
  image_version = 310

  update Boot the new image
    boot_bank = 1
    image_version = 320
  """

pub table Example | title: Str       | text: Str {
  morning         | "A busy morning" | busy_morning
  settlement      | "End of day"     | end_of_day
  firmware        | "Firmware swap"  | firmware_swap
}

pub fn Example.script(self) -> Script {
  parser.parse(@text) catch mistake { panic("an example has a mistake: {mistake.message}") }
}
