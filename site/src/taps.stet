// Which taps of a quick run count, on a button that has come up under the finger or whose meaning
// the first tap changed. A click is a tap here, and a press by the keyboard always counts.

// Any later tap would act on whatever came next, such as another dancer's height.
pub fn is_first(event: PointerEvent) -> Bool { event.click_count < 2 }

// This is for a button that's pressed again and again. The browser counts on for as long as the
// taps keep coming, so `is_first` would leave it dead for a player who keeps tapping.
pub fn is_not_second(event: PointerEvent) -> Bool { event.click_count != 2 }
