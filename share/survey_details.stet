// What a survey has besides its questions. A form shows the message that follows each `where`.

pub type Title = Text
  where not it.is_blank() and it.char_count() <= 80, "Enter a title of up to 80 characters."

pub type WelcomeText = Text where it.char_count() <= 300, "Keep the welcome to 300 characters."

pub type IdleSeconds = Int where 30 <= it <= 600, "Choose from 30 to 600 seconds."

// A visit expires once it has been left alone for `idle_seconds`. `invitation` is the survey's
// welcome, and only has that name because saved rows and calls do.
pub data Details { title: Title, invitation: WelcomeText = "", idle_seconds: IdleSeconds = 60 }

pub fn Details.idle_limit(self) -> Duration { 1s * @idle_seconds }
