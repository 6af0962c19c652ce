# A name, and then a template.
pay     PAY {writer} #{seq} len={length} cents={digits} memo={body} end={writer}#{seq}
refund  REFUND {writer} #{seq} order={hex:8} cents={digits}
