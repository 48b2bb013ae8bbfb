"""Times checks, and repeats requests beside them."""
import contextlib
import threading
import time
from concurrent.futures import ThreadPoolExecutor


def timed(check, *arguments):
    start = time.monotonic()
    check(*arguments)
    print(f"{check.__name__}{arguments}: {time.monotonic() - start:.1f} s", flush=True)


@contextlib.contextmanager
def repeating(request):
    has_ended = threading.Event()

    def repeat():
        while not has_ended.wait(0.005):
            request()

    with ThreadPoolExecutor() as pool:
        repeats = pool.submit(repeat)
        try:
            yield
        finally:
            has_ended.set()
        repeats.result()
