"""Starts the built server, reloads it, and measures it."""
import contextlib
import json
import os
import signal
import subprocess

PORT = int(os.environ["PORT"])
SMALL = {"STET_MEMORY": "64M"}


def token(asn):
    return f"the-token-of-member-{asn}"


def write_files(member_count, each_member={}, entries={}, without=(), **config):
    """The members are numbered from 1, apart from those in `without`.

    `each_member` has further fields for all of them, and `entries` for some, by their numbers.
    """
    asns = [asn for asn in range(1, member_count + 1) if asn not in without]
    config["members"] = [
        {"asn": asn, "may_announce": ["0.0.0.0/0"], **each_member, **entries.get(asn, {})}
        for asn in asns
    ]
    with open("config.json", "w") as file:
        json.dump(config, file)
    with open("tokens", "w") as file:
        file.writelines(f"{asn} 0 {token(asn)}\n" for asn in asns)


@contextlib.contextmanager
def server(member_count, environment={}, **files):
    write_files(member_count, **files)
    options = ["--listen", f"127.0.0.1:{PORT}", "--config", "config.json", "--tokens", "tokens"]
    process = subprocess.Popen(
        [os.environ["PROGRAM"], *options],
        env={**os.environ, **environment},
        stdout=subprocess.PIPE,
    )
    try:
        assert process.stdout.readline().startswith(b"listening on")
        yield process
        process.terminate()
        assert process.wait(30) == 0
    finally:
        process.kill()


def hang_up(process):
    """Returns the line that the server prints."""
    process.send_signal(signal.SIGHUP)
    return process.stdout.readline().decode().rstrip("\n")


def reload(process, member_count, **files):
    write_files(member_count, **files)
    return hang_up(process)


def busy_seconds(process):
    with open(f"/proc/{process.pid}/stat") as stat:
        return sum(map(int, stat.read().split()[13:15])) / os.sysconf("SC_CLK_TCK")


def peak_megabytes(process):
    with open(f"/proc/{process.pid}/status") as status:
        return next(int(line.split()[1]) for line in status if line.startswith("VmHWM:")) / 1024
