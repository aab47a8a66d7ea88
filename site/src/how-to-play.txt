HOW TO PLAY THIS MUSIC IN YOUR GAME

Your game is always in one of three bands: "ground", "storm" or "orbit". You
choose what they mean, such as calm, danger and victory. The music follows the
band by playing short clips, one after another.

What's here

  The .wav files              The clips: 16-bit stereo, 44,100 samples a second.
  cues.json                   The cue sheet, which says what to play when.
  space-elevator-score.json   The score. Your game doesn't need it. Open it on
                              the page to change the music.

What's in cues.json

  "tempo"   How many beats there are in a minute.
  "start"   The clip to begin with, for each band.
  "clips"   Each clip's "file", how many "beats" it has, and the clip that
            comes "next" for each band.

What your game does

  1. Load all the clips first, so that none of them starts late.
  2. Play the clip that "start" gives for the band that the game is in.
  3. When that clip's beats are over, look at the band that the game is in by
     then, and start the clip that "next" gives for it. Keep doing this.
  4. If your game has paused, and it's too late to start that clip on time,
     start it late, and count the beats from there. Never catch up.

In pseudocode:

  began = the time now, in seconds
  lead = 0.1
  total_beats = 0
  choices = cues.start

  on every frame:
      now = the time now
      due = began + total_beats * 60 / cues.tempo
      if now > due + lead:
          began = began + now - due
          due = now
      if now >= due:
          file = choices[the band that the game is in now]
          play file at the time due + lead, and stop nothing that's playing
          clip = the entry of cues.clips that has this file
          total_beats = total_beats + clip.beats
          choices = clip.next

Things to watch for

  Let each clip ring on. A file lasts four seconds longer than its beats, so
  that its last notes can die away under the next clip. Don't stop it, loop it
  or wait for it to end. Several clips will sound at once, so give each one its
  own player or channel.

  Time each start from the total of beats so far, as above. If you add up the
  clips' lengths in seconds or samples, each is rounded a little, and the music
  slowly drifts.

  A frame seldom falls right on a beat. The lead of 0.1 seconds lets your engine
  start each clip at its exact moment. Look for a way to schedule a sound, and
  use the audio clock for "the time now". If there's none, set lead to 0, and
  play the file at once. Each clip then waits for a frame, so the joins will be
  a little late, but never early.

  Frames can stop while the clock goes on, as in a hidden tab or during a load.
  If a clip's moment has passed, the first "if" moves "began" later by the time
  that was lost. So after a pause of any length, the clip that was due starts
  alone, for the band that the game is in by then, and the rest follow it in
  time. None is skipped or rushed. If your game pauses the sound as well, stop
  the clock with it, so that the clip that's playing still has all its beats.

  Play all the clips at the same volume. Quiet ones are meant to be quiet, and
  there's room left for them to overlap.

  When the band changes, do nothing until the clip's beats are over. "next"
  finds the way, which may pass through another band. If the score has no route
  to a band, "next" keeps the present loop going.
