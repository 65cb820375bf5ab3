#!/usr/bin/env python3
# Runs the built program, $PROGRAM, with an editor that's typed at, and with other things on its
# standard input.
import os
import pty

PLAN = """separation 50
spectators lawn -500,0 500,0
rack A at 0,900 caliber 6 bearing 0 angle 16
"""

# It reads a line of keys, and makes that the rack's angle.
EDITOR = """read angle
sed "s/angle 16$/angle $angle/" "$1" > edited
cat edited > "$1"
"""

for name, text in [("east.plan", PLAN), ("west.plan", PLAN), ("editor", EDITOR)]:
    with open(name, "w") as file:
        file.write(text)

os.environ["VISUAL"] = "sh editor"


# Types the keys ahead, and returns what the terminal showed.
def at_terminal(command, keys):
    child, terminal = pty.fork()
    if child == 0:
        os.execvp("timeout", ["timeout", "--foreground", "20", "sh", "-c", command])

    os.write(terminal, keys.encode())
    screen = b""
    try:
        while shown := os.read(terminal, 4096):
            screen += shown
    except OSError:
        pass  # On Linux, this is how a terminal ends.

    os.waitpid(child, 0)
    os.close(terminal)
    return screen.decode()


# Removes the file, so that it can't pass for a later run's.
def take(name):
    if not os.path.exists(name):
        return None

    with open(name) as file:
        text = file.read()

    os.remove(name)
    return text


def expect_angle(name, angle, case):
    layout = take(name) or ""
    assert layout.startswith(PLAN.replace("angle 16", f"angle {angle}")), f"{name}: {case}"


# In a loop over plans, each is edited in turn.
loop = 'ls east.plan west.plan | while read p; do "$PROGRAM" $p > $p.out; done'
screen = at_terminal(loop, "14\n15\n")
expect_angle("east.plan.out", 14, screen)
expect_angle("west.plan.out", 15, screen)

# Wherever the input comes from and the layout goes, the keys come from the terminal, and the input
# is left for the next command. That holds for a job that starts in the background too.
for source in ["cat editor | {}", "{} < editor"]:
    for output in ["> out", "| cat > out", "> out 2> err"]:
        for job in ["{}", "set -m; {} & sleep 0.5; fg"]:
            command = job.format(source.format(f'( "$PROGRAM" east.plan {output}; cat > unread )'))
            case = command + at_terminal(command, "15\n")
            expect_angle("out", 15, case)
            assert take("unread") == EDITOR, case

# The same when the input is the plan, is empty, is closed or is the terminal itself.
for command in [
    'cat east.plan | "$PROGRAM" /dev/stdin > out',
    '"$PROGRAM" east.plan < /dev/null > out',
    '"$PROGRAM" east.plan <&- > out',
    '"$PROGRAM" east.plan > out',
]:
    expect_angle("out", 15, command + at_terminal(command, "15\n"))

# And when the layout goes to the terminal.
screen = at_terminal('echo 14 | "$PROGRAM" east.plan', "15\n")
assert "bearing 0 angle 15\r\n" in screen, screen

# A program in a session of its own has no terminal, even if it prints on one. The editor then
# shares its input.
screen = at_terminal('echo 14 | setsid -w "$PROGRAM" east.plan > out', "15\n")
expect_angle("out", 14, screen)
screen = at_terminal('echo 14 | setsid -w "$PROGRAM" east.plan', "15\n")
assert "bearing 0 angle 14\r\n" in screen, screen
